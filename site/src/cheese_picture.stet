import ./days { Day }

// The colors of a day's cheese: its paste, its rind, and its holes or veins.
table colors_of(day: Day) -> (Literal, Literal, Literal) {
  :monday    => ("#f9cf55", "#e3a52b", "#e8b238")
  :tuesday   => ("#fbe08a", "#cf3a2e", "#efc95f")
  :wednesday => ("#fbeab0", "#fffcf0", "#f3dc92")
  :thursday  => ("#f5963c", "#d46f1c", "#e07f27")
  :friday    => ("#f8dd7f", "#a9763a", "#cfa43c")
  :saturday  => ("#f4e9c2", "#a58a5c", "#5f86a0")
  :sunday    => ("#fbf6e2", "#d9dcd6", "#4d8b7c")
}

// A wedge about 56 wide and 40 high, centered on the origin.
pub view Cheese(day: Day) {
  live colors = colors_of(day)

  <g class="cheese" stroke="#7a5420" stroke-width="1.2" stroke-linejoin="round">
    <path d="M -27 -2 L 14 -19 Q 26 -15 27 -6 Z" fill={@colors.1}/>
    <path d="M -27 -2 L 27 -6 V 16 L -27 18 Z" fill={@colors.0}/>
    <g fill={@colors.2} stroke="none">
      <circle cx="-14" cy="8" r="3.5"/>
      <circle cx="2" cy="3" r="2.5"/>
      <circle cx="15" cy="8" r="4.5"/>
      <circle cx="-1" cy="12" r="2"/>
    </g>
  </g>
}
