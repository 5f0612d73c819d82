// The small animals who come to watch a venture. They sit in a row from the origin, facing left.

pub view Audience(is_delighted: Bool) {
  <g class="audience" class.delighted={is_delighted}>
    <g transform="translate(0 8)"><Rabbit/></g>
    <g transform="translate(44 26)"><Hedgehog/></g>
    <g transform="translate(72 2) scale(0.75)"><Rabbit/></g>
  </g>
}

view Rabbit() {
  <g class="guest" fill="#b9a48c">
    <circle cx="19" cy="-7" r="5" fill="#fff"/>
    <ellipse cx="4" cy="-13" rx="15" ry="14"/>
    <ellipse class="ear" cx="-7" cy="-50" rx="3.5" ry="13" fill="#a38d74"/>
    <ellipse class="ear" cx="-1" cy="-49" rx="3.5" ry="13"/>
    <ellipse cx="-7" cy="-31" rx="11" ry="9"/>
    <circle cx="-10" cy="-33" r="1.7" fill="#2b2420"/>
    <circle cx="-17.5" cy="-30" r="1.6" fill="#d98080"/>
  </g>
}

view Hedgehog() {
  <g class="guest">
    <path
      d="M -12 0 l -5 -15 l 6 1 l -1 -10 l 7 4 l 3 -9 l 5 7 l 7 -7 l 2 9 l 9 -3 l -2 9 l 8 2 l -5 5 l 4 7 Z"
      fill="#6d5440"
    />
    <path d="M -6 0 Q -4 -14 -14 -14 L -26 -5 Q -20 1 -6 0 Z" fill="#e6cfa9"/>
    <circle cx="-15" cy="-8" r="1.5" fill="#2b2420"/>
    <circle cx="-26" cy="-5" r="2" fill="#2b2420"/>
  </g>
}

// Notes that rise from her beak. A sour song's notes are crooked.
pub view Notes(is_sour: Bool) {
  <g class="notes" class.sour={is_sour}>
    for i in 0..5 {
      <g transform="translate({92 + i * 26} {-112 - i % 2 * 28})">
        <g class="note" style.animation-delay="{i * -450}ms">
          <ellipse rx="9" ry="6.5"/>
          <path
            d={
              if is_sour {
                "M 8 0 l 5 -11 l -9 -7 l 8 -12 l 11 9"
              } else {
                "M 8 0 v -30 q 13 5 11 17"
              }
            }
          />
        </g>
      </g>
    }
  </g>
}
