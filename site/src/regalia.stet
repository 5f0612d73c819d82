// What she wears on account of her beliefs. These are drawn in the crow's own coordinates.
import ./qualities { Quality }

const gold = "#f0c13d"

pub view Finery(belief: Quality) {
  match belief {
    :glossy => <path
      class="worn"
      d="M -28 -72 Q -8 -92 12 -80"
      fill="none"
      stroke="#6fd0c4"
      stroke-width="3"
      stroke-linecap="round"
    />
    :daring => <g class="worn">
      <path d="M 27 -72 h 10 l -5 14 Z" fill="#cf3a2e"/>
      <circle cx="32" cy="-55" r="6" fill={gold}/>
    </g>
    :mighty => <path class="worn" d="M -2 -44 L 26 -28" stroke="#cf3a2e" stroke-width="7"/>
    :graceful => <path
      class="worn"
      d="M -40 -36 Q 0 -26 36 -46 l 16 8 l -13 2 l 5 11 l -15 -3 l -2 12 l -13 -7 l -9 10 l -8 -10 l -14 7 l -2 -11 l -17 1 Z"
      fill="#f7bfd0"
    />
    :eloquent => <path
      class="worn"
      d="M 36 -84 l -13 -8 v 15 Z m 0 0 l 13 -8 v 15 Z"
      fill="#fff8e4"
    />
    :careful => <path
      class="worn"
      d="M 2 -97 Q 20 -80 42 -90 M 6 -93 q -12 4 -22 -4"
      fill="none"
      stroke="#6aa35a"
      stroke-width="7"
      stroke-linecap="round"
    />
    else => {}
  }
}

pub view Headgear(belief: Quality) {
  match belief {
    :wise => <path
      class="worn"
      d="M 19 -119 a 11 11 0 1 0 22 0 a 11 11 0 1 0 -22 0 l -17 -3"
      fill="none"
      stroke={gold}
      stroke-width="2.2"
    />
    :regal => <path
      class="worn"
      d="M 6 -134 l -3 -22 l 10 9 l 8 -14 l 8 14 l 11 -8 l -4 21 Z"
      fill={gold}
    />
    :humble => <ellipse
      class="worn"
      cx="20"
      cy="-158"
      rx="22"
      ry="5"
      fill="none"
      stroke={gold}
      stroke-width="3.5"
    />
    :dainty => <path
      class="worn"
      d="M 2 -128 l -15 -2 l 6 13 Z m 0 0 l 1 -15 l 11 8 Z"
      fill="#f08cae"
    />
    :solemn => <path
      class="worn"
      d="M 0 -133 h 42 v -5 h -8 v -17 h -26 v 17 h -8 Z"
      fill="#4b4658"
      stroke="#15131a"
    />
    :merry => <g class="worn">
      <circle
        cx="4"
        cy="-110"
        r="6"
        fill="#fff"
        stroke="#fff"
        stroke-width="5"
        stroke-dasharray="3 2"
      />
      <circle cx="4" cy="-110" r="3.5" fill={gold}/>
    </g>
    :radiant => <path
      class="worn"
      d="M 62 -156 l 3 8 l 8 3 l -8 3 l -3 8 l -3 -8 l -8 -3 l 8 -3 Z M -26 -128 l 2 6 l 6 2 l -6 2 l -2 6 l -2 -6 l -6 -2 l 6 -2 Z"
      fill={gold}
    />
    else => {}
  }
}
