// The fox, who sits at the origin and looks up to the left.

const coat = "#d9682a"
const shade = "#bf5420"
const bib = "#fff4e0"
const socks = "#3f2a22"

// What he's up to. At any work he wears a mask, and holds out a paw.
pub table Work | described: Str {
  hoisting     | "You and a stoat are working the ropes."
  conducting   | "You are conducting a nightingale in a bush."
  tripping     | "You are pulling a tripwire."
}

// This is where that paw is.
pub const paw = (-62.0, -84.0)

pub view FoxPicture(is_abashed: Bool, work: Work?) {
  <g class="fox" class.abashed={is_abashed}>
    <ellipse cx="28" cy="1" rx="86" ry="7" opacity="0.13"/>
    <g class="brush">
      <path
        d="M 40 -4 C 96 8 136 -24 122 -92 C 104 -70 72 -66 68 -40 Q 64 -24 44 -26 Z"
        fill={shade}
      />
      <path
        d="M 122 -92 C 114 -82 103 -76 93 -69 l 10 6 l -2 10 l 11 -4 l 4 11 l 8 -8 Q 126 -72 122 -92 Z"
        fill={bib}
      />
    </g>
    <path
      d="M -30 -2 C -32 -40 -44 -72 -30 -112 L 14 -114 C 20 -82 64 -62 60 -18 Q 58 0 40 0 Z"
      fill={coat}
    />
    <path d="M -31 -110 C -44 -80 -36 -56 -22 -36 C -10 -56 0 -82 -2 -108 Z" fill={bib}/>
    <path
      d="M 44 -46 C 16 -54 4 -24 18 -8"
      fill="none"
      stroke={shade}
      stroke-width="3"
      stroke-linecap="round"
    />
    <path
      d="M -8 -28 v 24 h -9 M 34 -4 h -20"
      fill="none"
      stroke={socks}
      stroke-width="10"
      stroke-linecap="round"
      stroke-linejoin="round"
    />
    <g fill="none" stroke={socks} stroke-width="10" stroke-linecap="round" stroke-linejoin="round">
      if work is none {
        <path d="M -25 -28 v 24 h -9"/>
      } else {
        <path d="M -22 -78 l -20 8" stroke={coat} stroke-width="13"/>
        <path d="M -42 -70 L {paw.0} {paw.1}"/>
      }
    </g>
    if work == :conducting { <path class="baton" d="M {paw.0} {paw.1} l -30 -26"/> }
    <g transform="translate(-10 -122)"><Head is_masked={work is not none}/></g>
  </g>
}

view Head(is_masked: Bool) {
  <g class="head">
    <g class="ears">
      <path d="M -14 -24 L -6 -62 L 12 -26 Z" fill={socks}/>
      <path d="M 2 -24 L 24 -62 L 29 -12 Z" fill={coat}/>
      <path d="M 11 -24 L 22 -48 L 24 -19 Z" fill={socks}/>
    </g>
    <path
      d="M 29 -12 Q 20 -31 -2 -30 Q -20 -29 -29 -14 L -64 -5 Q -58 9 -30 16 Q -4 28 22 21 L 38 15 L 29 8 L 39 2 Z"
      fill={coat}
    />
    <path
      d="M -63 -2 Q -30 2 -12 -3 Q 10 -2 29 8 L 38 15 L 22 21 Q -4 28 -30 16 Q -56 9 -63 -2 Z"
      fill={bib}
    />
    <circle cx="-63" cy="-5" r="5" fill={socks}/>
    <path class="line grin" d="M -52 5 Q -26 14 -10 4"/>
    if is_masked {
      <path
        class="mask"
        d="M -31 -13 Q -22 -28 -4 -25 L 28 -16 l 16 -8 l -5 12 l 9 7 l -19 -3 L -4 -5 Q -22 -2 -31 -13 Z"
        fill="#2b2420"
      />
    }
    <path d="M -24 -13 Q -16 -21 -5 -15 Q -13 -8 -24 -13 Z" fill="#fbe08a"/>
    <circle cx="-17" cy="-14.5" r="3" fill={socks}/>
    <path class="line" d="M -25 -13 Q -16 -21 -3 -15"/>
  </g>
}
