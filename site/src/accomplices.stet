// The fox's hired help. Each stands at the origin, and faces left.

const leaf = "#47703f"
const bark = "#6b4a32"

pub view Stoat() {
  <g class="stoat">
    <path
      d="M 6 -4 q 22 2 24 -18"
      fill="none"
      stroke="#b0733c"
      stroke-width="6"
      stroke-linecap="round"
    />
    <path d="M 29 -17 l 1 -7" stroke="#2b2420" stroke-width="6.5" stroke-linecap="round"/>
    <path d="M -11 0 Q -13 -24 -8 -48 H 6 Q 6 -24 13 0 Z" fill="#b0733c"/>
    <path d="M -11 0 Q -13 -24 -8 -48 H -2 Q -5 -24 0 0 Z" fill="#fff4e0"/>
    <path d="M 8 -50 Q 6 -61 -5 -60 L -21 -52 Q -8 -41 8 -50 Z" fill="#b0733c"/>
    <path d="M -16 -59 L 9 -57 Q 8 -68 -8 -65 Z" fill="#4b4658"/>
    <path
      d="M -21 -52 h 0.1 M -8 -55 h 0.1"
      stroke="#2b2420"
      stroke-width="3.4"
      stroke-linecap="round"
    />
  </g>
}

pub view Nightingale() {
  <g class="nightingale">
    <path d="M 6 -12 l 19 -11 l 2 7 l -17 12 Z" fill="#a8623a"/>
    <ellipse cy="-9" rx="12" ry="9" fill="#e6cfa9"/>
    <path d="M -4 -15 Q 10 -20 14 -7 Q 2 -3 -4 -15 Z" fill="#94683f"/>
    <circle cx="-8" cy="-20" r="7.5" fill="#94683f"/>
    <path d="M -14 -23 l -9 -5 l 7 7 l -8 2 l 10 1 Z" fill="#f0c13d"/>
    <circle cx="-9.5" cy="-22" r="1.5" fill="#2b2420"/>
  </g>
}

// This is where the nightingale hides, until she pulls the leaves off it.
pub view Bush(is_bare: Bool) {
  <g data-keepsake={if is_bare { "bare_bush" } else { "bush" }}>
    if is_bare {
      <path
        d="M 0 0 v -26 M 0 -6 l -20 -16 l -2 -9 M 0 -10 l 18 -12 l 9 -2 M -12 -16 l -14 2 M 12 -18 l 2 -12"
        fill="none"
        stroke={bark}
        stroke-width="3"
        stroke-linecap="round"
      />
      <path
        d="M -28 2 h 6 M -12 5 h 6 M 10 3 h 6 M 25 0 h 6"
        stroke={leaf}
        stroke-width="4"
        stroke-linecap="round"
      />
    } else {
      <path
        d="M -28 0 a 14 14 0 0 1 4 -25 a 14 14 0 0 1 24 -5 a 14 14 0 0 1 24 5 a 14 14 0 0 1 4 25 Z"
        fill={leaf}
      />
      <path
        d="M -18 -14 l 5 -4 M 2 -20 l 5 -3 M 12 -9 l 6 -3"
        stroke="#7aa562"
        stroke-width="4"
        stroke-linecap="round"
      />
    }
  </g>
}
