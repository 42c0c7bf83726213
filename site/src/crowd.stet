// The people who watch. They cheer while they're inside an element with the class `cheering`.
import ./scatter { festive_color, scatter }

const skin_colors: List<Literal> = ["#a9693f", "#c98a58", "#dda06c"]

// Someone from the waist up, with the waist at the origin.
pub view Onlooker(seed: Int) {
  skin = skin_colors[scatter(seed, skin_colors.size)]

  <g class="onlooker" style.animation-delay="{-scatter(seed, 400)}ms">
    <path class="arms" d="M-12 -26 l-9 -13 l2 -16 M12 -26 l9 -13 l-2 -16" stroke={skin}/>
    <rect x="-14" y="-32" width="28" height="36" rx="9" fill={festive_color(scatter(seed, 99))}/>
    <circle cy="-42" r="11" fill={skin}/>
    <path class="hair" d="M-11.5 -42 a11.5 12 0 0 1 23 0 q-11 -11 -23 0"/>
    <path class="face" d="M-4 -42 v.5 M4 -42 v.5 M-3 -37 q3 2.5 6 0"/>
  </g>
}

// The backs of the heads in the front row.
pub view FrontRow() {
  <g class="front-row">
    for i in 0..44 {
      <g transform="translate({(i - 22) * 44 + scatter(i, 12)} {118 + scatter(i + 5, 12)}) scale(1.2)">
        <Onlooker seed={i}/>
      </g>
    }
  </g>
}
