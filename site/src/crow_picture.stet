// The crow, who is drawn with her feet at the origin, facing right.
import ./cheese_picture { Cheese }
import ./days { Day }
import ./qualities { Quality }
import ./regalia { Finery, Headgear }

pub table Mood | described: Str {
  calm         | "sleek and watchful"
  pleased      | "fluffed up with pleasure"
  wavering     | "with her head on one side"
  bristling    | "bristling with suspicion"
  crying_out   | "with her beak wide open"
  aghast       | "crying out in dismay"
  crestfallen  | "crestfallen"
}

pub view CrowPicture(mood: Mood, cheese: Day?, beliefs: List<Quality>) {
  <g class="crow {mood.name}">
    <path
      class="legs"
      d="M -8 -26 l -3 26 m -9 2 l 9 -2 l 11 2 M 10 -26 l 3 26 m -8 2 l 8 -2 l 12 2"
    />
    <g class="body">
      <path class="tail" d="M -38 -58 L -112 -24 l 13 2 l -9 9 l 16 -2 l -5 10 L -26 -28 Z"/>
      <Ruff/>
      <path d="M 42 -92 C 52 -52 28 -18 -6 -19 C -32 -20 -52 -32 -62 -44 C -44 -68 -22 -98 6 -108 Z"/>
      <g class="wing">
        <path d="M 16 -82 C 28 -50 -14 -30 -76 -34 C -52 -56 -20 -96 16 -82 Z"/>
        <path
          class="quills"
          d="M -2 -52 q -22 12 -50 13 M -4 -63 q -18 12 -42 16 M -6 -73 q -10 8 -26 14"
        />
      </g>
      <Head cheese={cheese} beliefs={beliefs}/>
      for belief in beliefs { <Finery belief={belief}/> }
    </g>
  </g>
}

// Both kinds of feather lie hidden behind her body until her mood raises them.
view Ruff() {
  <g class="down">
    for degrees in 0..360 by 24 {
      <ellipse
        cx="40"
        rx="15"
        ry="11"
        transform="translate(-2 -64) rotate(-32) scale(1.12 0.86) rotate({degrees})"
      />
    }
  </g>
  <g class="hackles">
    for degrees in 170..400 by 13 {
      <path
        d="M 24 -11 L {if degrees % 2 == 0 { 66 } else { 57 }} -6 L 24 9 Z"
        transform="translate(-2 -68) rotate({degrees})"
      />
    }
  </g>
}

view Head(cheese: Day?, beliefs: List<Quality>) {
  <g class="head">
    <path class="crest" d="M 6 -126 l -14 -14 l 19 5 l -5 -19 l 15 16 l 5 -17 l 7 22 Z"/>
    <path class="beak jaw" d="M 40 -110 L 82 -107 Q 64 -96 40 -98 Z"/>
    <circle cx="23" cy="-113" r="26"/>
    if cheese is some(day) {
      <g transform="translate(90 -99) rotate(-4)"><Cheese day={day}/></g>
    }
    <path class="beak" d="M 43 -126 Q 72 -127 90 -107 L 42 -108 Q 47 -117 43 -126 Z"/>
    <ellipse class="blush" cx="24" cy="-103" rx="8" ry="4.5"/>
    <circle class="eye" cx="30" cy="-119" r="8"/>
    <circle class="pupil" cx="32.5" cy="-117.5" r="4.2"/>
    <path class="lid" d="M 20 -130 h 21 v 11 h -21 Z"/>
    <path class="tear" d="M 27 -109 q -6 9 0 10 q 6 -1 0 -10"/>
    for belief in beliefs { <Headgear belief={belief}/> }
  </g>
}
