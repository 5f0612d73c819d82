// The parts of the wood that never change. The picture is 960 wide and 440 high.

pub view Distance() {
  <rect class="sky" width="960" height="440"/>
  <circle class="glow" cx="640" cy="215" r="150"/>
  <circle class="sun" cx="640" cy="215" r="38"/>
  <g class="clouds" fill="#fff" opacity="0.7">
    <path d="M 440 104 a 18 18 0 0 1 26 -20 a 26 26 0 0 1 48 2 a 16 16 0 0 1 22 18 Z"/>
    <path d="M 790 150 a 15 15 0 0 1 22 -16 a 22 22 0 0 1 41 0 a 14 14 0 0 1 22 16 Z"/>
  </g>
  <path d="M 0 250 Q 160 196 340 244 T 660 240 T 960 216 V 440 H 0 Z" fill="#b5cba6"/>
  for x in 120..520 by 31 {
    <ellipse
      cx={x}
      cy={270 - x % 17}
      rx="21"
      ry={25 + x % 11}
      fill={if x % 2 == 0 { "#86ab7c" } else { "#769e70" }}
    />
  }
  <path d="M 0 290 Q 240 268 480 284 T 960 258 V 440 H 0 Z" fill="#c4cf7e"/>
  <Farm/>
  <path d="M 0 330 Q 260 300 520 328 T 960 326 V 440 H 0 Z" fill="#9dba62"/>
  <path d="M 0 392 Q 300 366 560 396 T 960 420 V 440 H 0 Z" fill="#86a852"/>
  <Pond/>
}

view Farm() {
  <g transform="translate(850 280)">
    <path d="M 0 0 V -42 H 84 V 0 Z" fill="#fbf3df"/>
    <path d="M 62 -78 h 10 v 20 h -10 Z M -7 -41 L 12 -68 H 72 L 91 -41 Z" fill="#a8523a"/>
    <path
      d="M 34 0 v -25 h 15 v 25 Z M 11 -31 h 13 v 13 h -13 Z M 60 -31 h 13 v 13 h -13 Z"
      fill="#5c6f7a"
    />
    <path d="M -50 4 V -20 H -16 V 4 Z" fill="#c58a52"/>
    <path d="M -55 -19 L -33 -37 L -11 -19 Z M -38 4 v -12 a 5 5 0 0 1 10 0 v 12 Z" fill="#6b4630"/>
    <g stroke="#f4ead0" stroke-width="2.5" stroke-linecap="round">
      <path d="M -96 12 L 110 6 M -96 19 L 110 13"/>
      for x in -92..110 by 18 { <path d="M {x} {7 - (x + 92) / 34} v 18"/> }
    </g>
  </g>
}

view Pond() {
  <ellipse cx="820" cy="388" rx="122" ry="33" fill="#7a9c55"/>
  <ellipse cx="820" cy="388" rx="115" ry="28" fill="#93c6cf"/>
  <path
    d="M 760 396 h 34 M 838 402 h 40 M 850 376 h 30"
    stroke="#dff1ef"
    stroke-width="2"
    stroke-linecap="round"
  />
  <path
    d="M 930 392 q -2 -26 -8 -44 M 938 394 q 1 -30 4 -52 M 946 394 q 4 -18 10 -30"
    fill="none"
    stroke="#557a3a"
    stroke-width="2.5"
  />
  <path
    d="M 923 352 l -4 -13 M 942 346 l 1 -14"
    stroke="#6b4630"
    stroke-width="6"
    stroke-linecap="round"
  />
}

pub view Oak() {
  <g fill="#6b4a32">
    <path d="M 0 0 H 104 C 92 90 100 250 112 340 Q 122 398 196 422 L 0 430 Z"/>
    <path d="M 92 204 C 170 232 250 206 330 212 Q 380 214 424 194 Q 388 226 330 228 C 250 228 180 262 96 256 Z"/>
    <path d="M 90 110 Q 150 84 190 30 l 18 8 Q 166 112 92 150 Z"/>
  </g>
  <path
    d="M 26 120 q 10 70 0 150 M 62 170 q -8 60 6 140 M 74 90 q -6 20 -2 44 M 130 236 q 40 2 80 -8"
    fill="none"
    stroke="#573a26"
    stroke-width="3"
    stroke-linecap="round"
  />

  // The fox's den is among the roots.
  <path d="M 34 428 C 30 352 112 350 116 425 Z" fill="#2e1f17"/>
  for i, (x, y, r) in [
    (10, 30, 76), (104, 8, 68), (196, 0, 54), (276, -18, 50), (350, -30, 46), (52, -10, 56),
    (160, -24, 50),
  ]
      key i {
    <circle cx={x} cy={y} r={r} fill={if i < 5 { "#47703f" } else { "#5b874a" }}/>
  }
  for i, (x, y, degrees) in [
    (420, 196, -40), (404, 208, 30), (384, 214, 80), (150, 244, 70), (176, 72, 10),
  ]
      key i {
    <path
      d="M 0 0 q 4 -9 10 -6 q 5 -6 10 -1 q 8 -1 12 7 q -4 8 -12 7 q -5 5 -10 -1 q -6 3 -10 -6"
      transform="translate({x} {y}) rotate({degrees})"
      fill="#5b874a"
    />
  }
}

pub view Clearing() {
  <g transform="translate(310 392)">
    <path d="M -44 6 Q -32 -4 -32 -30 H 32 Q 32 -4 46 6 Q 0 14 -44 6 Z" fill="#7d583a"/>
    <ellipse cy="-30" rx="32" ry="8" fill="#dcb987"/>
    <ellipse cy="-30" rx="17" ry="4" fill="none" stroke="#b78f5c" stroke-width="1.5"/>
  </g>
  for i, (x, y) in [
    (214, 372), (232, 430), (420, 426), (452, 350), (690, 428), (676, 352), (160, 338),
  ]
      key i {
    <g transform="translate({x} {y})">
      <path
        d="M 0 0 l -5 -9 M 0 0 v -13 M 0 0 l 6 -9"
        stroke="#62873f"
        stroke-width="2"
        stroke-linecap="round"
      />
      <circle cy="-14" r="3" fill={if i % 2 == 0 { "#fff8e4" } else { "#f6d35e" }}/>
    </g>
  }
}
