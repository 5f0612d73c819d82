// What her ventures leave behind, so that the wood fills up as the week goes on.
import ./attempts { Attempt }
import ./ventures { Venture }

// `x` and `y` are where a keepsake stands.
pub table Keepsake | x: Int | y: Int {
  scarecrow        | 728    | 300
  ram              | 684    | 338
  hound            | 764    | 330
  bell             | 817    | 243
  planks           | 772    | 292
  churn            | 940    | 304
  statue           | 178    | 352
  throne           | 290    | 362
  gravestone       | 420    | 338
  music_stand      | 232    | 376
  notice           | 58     | 300
  bunting          | 106    | 258
  footlights       | 310    | 410
  table_cloth      | 204    | 420
  ducks            | 868    | 392
  lifebuoy         | 892    | 410
  pitcher          | 712    | 392
  plumes           | 760    | 434
  teacup           | 806    | 434
  eagle            | 752    | 132
  white_flag       | 728    | 300
  ram_on_the_roof  | 888    | 213
  flat_fence       | 790    | 312
  crow_in_churn    | 940    | 304
  spoons           | 178    | 352
  papers           | 236    | 398
  crab_apples      | 352    | 412
  ants             | 204    | 420
  butter           | 862    | 428
  bouquet          | 892    | 410
  leaky_pitcher    | 712    | 392
  glue_pot         | 760    | 434
  harebell         | 806    | 434
  fallen_eagle     | 700    | 272
}

table left_by(venture: Venture) -> Keepsake? {
  :war                                  => :scarecrow
  :ram                                  => :ram
  :hounds_tail                          => :hound
  :fox_proofing                         => :bell
  :inspection                           => :planks
  :dairy_raid                           => :churn
  :statue                               => :statue
  :coronation                           => :throne
  :funeral                              => :gravestone
  :dawn_chorus                          => :music_stand
  :crying_the_news or :speech or :trial => :notice
  :jokes or :impressions or :good_word  => :bunting
  :concert or :opera or :royal_concert or :comic_song => :footlights
  :supper                               => :table_cloth
  :parade                               => :ducks
  :ballet                               => :lifebuoy
  :pitcher                              => :pitcher
  :borrowed_plumes                      => :plumes
  :tea_party                            => :teacup
  :duel                                 => :eagle
  else                                  => none
}

table left_by_meddling(venture: Venture) -> Keepsake? {
  :war                                  => :white_flag
  :ram                                  => :ram_on_the_roof
  :hounds_tail                          => :hound
  :fox_proofing                         => :bell
  :inspection                           => :flat_fence
  :dairy_raid                           => :crow_in_churn
  :statue                               => :spoons
  :coronation                           => :throne
  :funeral                              => :gravestone
  :dawn_chorus                          => :music_stand
  :crying_the_news or :speech or :trial => :papers
  :jokes or :impressions or :good_word or :comic_song or :by_request => :crab_apples
  :concert or :opera or :royal_concert  => :footlights
  :supper                               => :ants
  :parade                               => :butter
  :ballet                               => :bouquet
  :pitcher                              => :leaky_pitcher
  :borrowed_plumes                      => :glue_pot
  :tea_party                            => :harebell
  :duel                                 => :fallen_eagle
  else                                  => none
}

fn keepsake_of(attempt: Attempt) -> Keepsake? {
  if attempt.is_meddled { left_by_meddling(attempt.venture) } else { left_by(attempt.venture) }
}

pub view Keepsakes(attempts: List<Attempt>) {
  for keepsake in Keepsake.all {
    if attempts.any(attempt => keepsake_of(attempt) == keepsake) {
      <g
        data-keepsake={keepsake.name}
        transform="translate({keepsake.x} {keepsake.y})"
        stroke-linecap="round"
        stroke-linejoin="round"
      >
        <Drawing keepsake={keepsake}/>
      </g>
    }
  }
}

const timber = "#7d583a"
const gold = "#f0c13d"
const iron = "#4a4a52"
const linen = "#fff8e4"

view Drawing(keepsake: Keepsake) {
  match keepsake {
    :scarecrow => {
      <path d="M 0 0 v -50 M -22 -38 h 44" stroke={timber} stroke-width="3"/>
      <path d="M -17 -42 h 34 v 8 h -8 l 2 19 h -22 l 2 -19 h -8 Z" fill="#5f86a0"/>
      <circle cy="-49" r="7" fill="#ecd9a4"/>
      <path d="M -13 -53 h 26 l -8 -3 l -5 -9 l -5 9 Z" fill={timber}/>
    }
    :ram => {
      <path d="M -14 0 v -10 M 8 0 v -10" stroke={iron} stroke-width="3"/>
      <ellipse
        cx="-3"
        cy="-16"
        rx="20"
        ry="9"
        fill={linen}
        stroke={linen}
        stroke-width="8"
        stroke-dasharray="1 8"
      />
      <ellipse cx="23" cy="-18" rx="8" ry="6" fill={iron}/>
      <path d="M 21 -24 a 6 6 0 1 0 -3 9" fill="none" stroke="#c09a68" stroke-width="3"/>
    }
    :hound => {
      <path
        d="M -10 0 v -12 M 10 0 v -12 M 12 -17 q 12 -4 16 -20"
        fill="none"
        stroke="#a9763a"
        stroke-width="4"
      />
      <path
        d="M -14 -22 h 28 v 12 h -28 Z M -12 -32 h -10 l -10 6 v 5 h 22 Z"
        fill="#a9763a"
        stroke="#a9763a"
        stroke-width="3"
      />
      <path d="M -14 -31 v 11 M -33 -26 h 1 M -22 -29 h 0.1" stroke="#3f2a22" stroke-width="4"/>
    }
    :bell => <path
      d="M -8 0 q 3 -3 3 -8 a 5 5 0 0 1 10 0 q 0 5 3 8 Z M -26 56 l 52 -9 M 0 52 l -5 7 h 10 Z"
      fill={gold}
      stroke={timber}
      stroke-width="2"
    />
    :planks => <path d="M 14 -2 l 24 12 M 14 10 l 24 -12" stroke={timber} stroke-width="5"/>
    :churn => <path
      d="M -9 0 v -18 l 4 -7 v -5 h 10 v 5 l 4 7 v 18 Z M -9 -16 h 18 M -4 -30 l 1 -6 l 3 4 l 3 -4 l 1 6"
      fill="#c4c9cc"
      stroke={iron}
      stroke-width="1.2"
    />
    :statue => {
      <path d="M -16 0 h 32 v -9 h -32 Z" fill="#a9a59a"/>
      <path
        d="M -8 -9 L -4 -42 L -18 -49 L -4 -56 L -1 -68 L 5 -57 L 11 -67 L 9 -42 L 12 -9 Q 32 -14 27 -38"
        fill="none"
        stroke="#6f7c88"
        stroke-width="2.5"
      />
      <path
        d="M 27 -38 v -5 M -18 -49 h -1 M 2 -30 v 4 M 3 -17 v 2"
        stroke="#e9eef2"
        stroke-width="7"
      />
    }
    :throne => <path
      d="M -12 0 v -46 l 11 8 l 21 -22 l 21 22 l 11 -8 v 46 q -32 -10 -64 0 Z"
      fill="#a83248"
      stroke={gold}
      stroke-width="3"
    />
    :gravestone => {
      <path d="M -8 0 v -12 a 8 8 0 0 1 16 0 v 12 Z" fill="#a9a59a"/>
      <path d="M 0 -15 v 10 M -4 -12 h 8" stroke={iron} stroke-width="1.5"/>
    }
    :music_stand => {
      <path d="M -9 0 l 9 -8 l 9 8 M 0 -8 v -26" fill="none" stroke={iron} stroke-width="2"/>
      <path
        d="M -15 -50 l 28 -3 l 3 19 l -28 3 Z M -10 -45 l 19 -2 M -9 -39 l 19 -2"
        fill={linen}
        stroke={iron}
      />
    }
    :notice => {
      <path d="M -24 -26 l 46 -3 l 3 54 l -46 3 Z" fill={linen}/>
      <path d="M -12 -16 l 7 5 h 8 l 7 -6 v 13 l -10 11 l -11 -10 Z" fill="#d9682a"/>
      <path d="M -14 14 l 30 -2 M -10 20 l 22 -1" stroke={iron} stroke-width="2"/>
    }
    :bunting => {
      <path d="M 0 0 Q 120 30 250 -32" fill="none" stroke={linen} stroke-width="1.5"/>
      for i in 1..10 {
        <path
          d="M {i * 24 - 7} {i * 6 - i * i * 9 / 10} h 14 l -6 17 Z"
          fill={if i % 2 == 0 { gold } else { "#cf3a2e" }}
        />
      }
    }
    :footlights => for i in -2..=2 {
      <circle cx={i * 22} cy={-2 - i * i} r="9" fill="#fff3a8" opacity="0.5"/>
      <circle cx={i * 22} cy={-2 - i * i} r="3.5" fill="#fff3a8"/>
    }
    :table_cloth => {
      <path
        d="M -34 -14 h 62 l 12 20 h -78 Z"
        fill={linen}
        stroke="#cf3a2e"
        stroke-width="2"
        stroke-dasharray="5 5"
      />
      <path d="M -18 -5 h 0.1 M -8 -7 h 0.1" stroke="#cf3a2e" stroke-width="9"/>
      <path d="M 8 -5 h 12" stroke="#c58a52" stroke-width="10"/>
    }
    :ducks => for x in [0, 34] {
      <path
        d="M {x - 10} -8 h 14 l 9 -5 q 0 14 -13 14 q -11 0 -10 -9 a 6 6 0 1 1 7 -2"
        fill={linen}
      />
      <path d="M {x - 15} -15 h -4" stroke="#f5963c" stroke-width="3"/>
    }
    :lifebuoy => {
      <ellipse rx="14" ry="6" fill="none" stroke={linen} stroke-width="6"/>
      <ellipse
        rx="14"
        ry="6"
        fill="none"
        stroke="#cf3a2e"
        stroke-width="6"
        stroke-dasharray="6 10"
        stroke-linecap="butt"
      />
    }
    :pitcher => {
      <path d="M -8 0 q -9 -16 2 -26 l -3 -7 h 18 l -3 7 q 11 10 2 26 Z" fill="#c0673c"/>
      <path d="M -17 1 h 0.1 M 15 3 h 0.1 M 22 0 h 0.1" stroke="#8d8a82" stroke-width="6"/>
    }
    :plumes => for degrees in [-34, 0, 34] {
      <g transform="rotate({degrees})">
        <path d="M 0 0 v -20" stroke="#2f7d6b" stroke-width="2"/>
        <ellipse cy="-26" rx="6" ry="10" fill="#2f9d8b"/>
        <circle cy="-27" r="3" fill="#27408b" stroke={gold} stroke-width="1.5"/>
      </g>
    }
    :teacup => <path
      d="M -9 -14 h 18 q 0 13 -9 13 t -9 -13 M -13 1 h 26"
      transform="rotate(-50)"
      fill={linen}
      stroke="#5f86a0"
      stroke-width="2"
    />
    :eagle => <g transform="scale(0.65)">
      <path
        d="M 0 0 Q -30 -40 -80 -30 l 14 8 l -8 6 l 16 4 l -4 7 Q -30 0 -10 16 l 4 20 h 22 l -4 -20 Q 34 0 62 -8 l -5 -7 l 15 -5 l -8 -5 l 14 -9 Q 30 -40 0 0 Z"
        fill="#6b4a32"
      />
      <circle cx="-2" cy="-8" r="10" fill={linen}/>
      <path d="M -10 -12 q -12 1 -10 11 l 10 -3 Z" fill={gold}/>
      <circle cx="-5" cy="-10" r="1.6" fill={iron}/>
    </g>
    :white_flag => {
      <g transform="translate(-16 4) rotate(84) scale(0.8)"><Drawing keepsake={:scarecrow}/></g>
      <path d="M 6 0 v -44" stroke={timber} stroke-width="2"/>
      <path d="M 7 -44 q 10 -4 22 1 v 14 q -12 -5 -22 -1 Z" fill="#fff"/>
    }
    :ram_on_the_roof => <g transform="scale(0.7)"><Drawing keepsake={:ram}/></g>
    :flat_fence => <path
      d="M -34 0 l 30 4 M -2 -2 l 32 -3 M 14 5 l 34 1 M -20 -5 l 12 13 M 22 -8 l -6 14"
      stroke="#f4ead0"
      stroke-width="3"
    />
    :crow_in_churn => {
      <path d="M -2 -29 l -7 -14 l 6 4 l 2 -8 l 3 8 l 6 -4 l -5 14 Z" fill="#23222e"/>
      <path
        d="M -9 0 v -18 l 4 -7 v -5 h 10 v 5 l 4 7 v 18 Z M -9 -16 h 18"
        fill="#c4c9cc"
        stroke={iron}
        stroke-width="1.2"
      />
    }
    :spoons => {
      <path d="M -16 0 h 32 v -9 h -32 Z" fill="#a9a59a"/>
      <path
        d="M -30 4 l 22 -14 M -8 -11 l 20 -5 M 10 -9 l 20 14 M -4 5 l 20 1"
        stroke="#6f7c88"
        stroke-width="2.5"
      />
      <path
        d="M -30 4 l 3 -2 M 12 -16 h 3 M 30 5 l -2 -2 M -4 5 h -3"
        stroke="#e9eef2"
        stroke-width="7"
      />
    }
    :papers => <path
      d="M -22 -4 l 15 -4 l 5 9 l -15 4 Z M 2 2 l 16 2 l -3 9 l -16 -2 Z M 6 -14 l 15 1 l 1 8 l -15 0 Z"
      fill={linen}
      stroke={iron}
      stroke-width="0.6"
    />
    :crab_apples => {
      <path d="M -14 2 h 0.1 M 4 -5 h 0.1 M 20 4 h 0.1" stroke="#b5452e" stroke-width="9"/>
      <path d="M -14 -2 l 1 -4 M 4 -9 l 2 -3 M 20 0 l -1 -4" stroke={timber} stroke-width="1.5"/>
    }
    :ants => {
      <path
        d="M -34 -14 h 62 l 12 20 h -78 Z"
        fill={linen}
        stroke="#cf3a2e"
        stroke-width="2"
        stroke-dasharray="5 5"
      />
      <path
        d="M 20 -4 Q -30 -10 -84 4"
        fill="none"
        stroke="#2b2420"
        stroke-width="3"
        stroke-dasharray="2 7"
      />
      <path d="M -66 -8 h 12" stroke="#c58a52" stroke-width="10"/>
    }
    :butter => {
      <path d="M -40 -4 q 14 -8 26 -4" fill="none" stroke="#fbe08a" stroke-width="5"/>
      <path d="M -14 0 h 28" stroke="#5f86a0" stroke-width="3"/>
      <path d="M -9 -2 v -9 h 13 l 5 4 v 5 Z" fill="#fbe08a"/>
    }
    :bouquet => {
      <path
        d="M 14 4 l -20 -10 M 14 4 l -24 -2 M 14 4 l -13 -15"
        stroke="#47703f"
        stroke-width="2"
      />
      <path d="M -8 -7 h 0.1 M -12 2 h 0.1 M 0 -12 h 0.1" stroke="#f08cae" stroke-width="10"/>
    }
    :leaky_pitcher => {
      <Drawing keepsake={:pitcher}/>
      <path d="M -7 -7 q -14 -4 -20 10 h -10" fill="none" stroke="#93c6cf" stroke-width="3"/>
      <circle cx="-6" cy="-7" r="2" fill="#2b2420"/>
    }
    :glue_pot => {
      <path d="M 2 -16 l 8 -16" stroke={timber} stroke-width="3"/>
      <path d="M -10 0 v -17 h 20 v 17 Z" fill={iron}/>
      <path d="M -10 -17 h 20 M -5 -17 v 8 M 4 -17 v 4" stroke={linen} stroke-width="3.5"/>
    }
    :harebell => {
      <path d="M 14 0 q -2 -30 8 -28" fill="none" stroke="#47703f" stroke-width="2"/>
      <path d="M 17 -18 q 0 -11 6 -11 t 6 11 Z" fill="#7d8fe0"/>
      <path
        d="M -14 -12 h 16 q 0 11 -8 11 t -8 -11 M -17 0 h 22"
        fill={linen}
        stroke="#5f86a0"
        stroke-width="2"
      />
    }
    :fallen_eagle => <g transform="rotate(170) scale(0.6)"><Drawing keepsake={:eagle}/></g>
  }
}
