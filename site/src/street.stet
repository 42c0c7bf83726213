// The street behind the team. Its colors come from the time of day, in stage.css.
import ./crowd { Onlooker }
import ./lane { Lane }
import ./layout { half_length, rope_y, top_y, wall_x }
import ./scatter { festive_color, scatter }

// The backdrop is drawn this far in every direction, which is past the edge of any window.
const reach = 2000
const storey_height = 118

// Each street on the page needs its own `sky_id`, or they would all share the first one's sky.
pub view Street(lane: Lane, sky_id: Literal) {
  <defs>
    <linearGradient
      id={sky_id}
      gradientUnits="userSpaceOnUse"
      x1="0"
      x2="0"
      y1={top_y(lane)}
      y2="0"
    >
      <stop class="sky-top" offset="0"/>
      <stop class="sky-bottom" offset="1"/>
    </linearGradient>
  </defs>
  <rect x={-reach} y={-reach} width={2 * reach} height={reach} fill="url(#{sky_id})"/>
  <Heavens lane={lane}/>
  <Skyline height={-top_y(lane) / 2}/>
  <rect class="road" x={-reach} width={2 * reach} height={reach}/>
  <rect class="curb" x={-reach} y="-8" width={2 * reach} height="14"/>
  <g class="west" transform="translate({-wall_x(lane)} -8) scale(-1 1)">
    <Chawl seed={3}/>
  </g>
  <g class="east" transform="translate({wall_x(lane)} -8)"><Chawl seed={50}/></g>
  <Bunting half_span={wall_x(lane)} y={rope_y(lane) + 30}/>
}

view Heavens(lane: Lane) {
  <circle class="sun" cx={-half_length(lane) * 2 / 3} cy={top_y(lane) + 140} r="30"/>
  for i in 0..40 {
    <circle
      class="star"
      cx={scatter(i, 1000) - 500}
      cy={top_y(lane) + scatter(i + 99, 380) - 60}
      r="1.4"
    />
  }
  for i in 0..4 {
    <path
      class="cloud"
      d="M{i * 250 - 440} {top_y(lane) + 130 + scatter(i, 90)} h120 a18 18 0 0 0 -22 -22 a27 27 0 0 0 -50 -8 a20 20 0 0 0 -30 12 a14 14 0 0 0 -18 18"
    />
  }
}

view Skyline(height: Int) {
  for i in 0..16 {
    (x, tall) = (i * 68 - 544, height / 2 + scatter(i + 7, height / 2))
    <rect class="tower" class.nearer={i % 2 == 0} x={x} y={-tall} width="69" height={tall}/>
    if i % 4 == 1 {
      <path class="tower" d="M{x + 10} {1 - tall} q0 -26 24 -40 q24 14 24 40"/>
    }
    <path
      class="tower-windows"
      d="M{x + 22} {14 - tall} v{tall / 3} M{x + 46} {14 - tall} v{tall / 4}"
    />
  }
}

// A tenement with a balcony on each floor. Its near corner is at the origin.
view Chawl(seed: Int) {
  <rect class="wall" y={-8 * storey_height} width={reach} height={8 * storey_height}/>
  <path class="doors" d="M26 -42 h{reach}"/>
  <path class="awning" d="M-12 -96 h{reach}"/>
  <path class="awning stripes" d="M-12 -96 h{reach}"/>
  for i in 0..9 {
    <g transform="translate({22 + i * 46} {-22 - scatter(seed + i, 12)})">
      <path class="legs" d="M-7 -10 v46 M7 -10 v46"/>
      <Onlooker seed={seed + i}/>
    </g>
  }
  for storey in 1..8 {
    <g transform="translate(0 {-storey * storey_height})"><Balcony seed={seed + storey * 5}/></g>
  }
}

view Balcony(seed: Int) {
  <path class="doors" d="M26 -42 h{reach}"/>
  for i in 0..3 {
    <g transform="translate({8 + i * 90 + scatter(seed + i, 30)} -10)">
      <Onlooker seed={seed + i}/>
    </g>
  }
  <path class="balusters" d="M-14 -16 h{reach}"/>
  <path class="rails" d="M-18 -32 h{reach} M-18 0 h{reach} M-12 5 h{reach}"/>
  <rect
    class="sari"
    x={50 + scatter(seed, 150)}
    y="-36"
    width="34"
    height="54"
    rx="2"
    fill={festive_color(seed + 1)}
  />
}

view Bunting(half_span: Int, y: Int) {
  flags = half_span / 26

  for i in -flags..=flags {
    sag = 46 - 46 * i * i / (flags * flags)
    <path
      class="flag"
      d="M{i * half_span / flags - 11} {y + sag} h22 l-11 20"
      fill={festive_color(i + flags)}
    />
  }
  <path class="twine" d="M{-half_span} {y} Q0 {y + 92} {half_span} {y}"/>
}

pub view Cow() {
  <g class="cow" role="img" aria-label="A cow, lying in the lane">
    <path class="hide" d="M-38 0 q-6 -36 22 -40 q14 -2 22 -8 q14 -2 22 14 q12 18 8 34 z"/>
    <path class="blanket" d="M-26 -37 q14 -3 24 -6 l2 29 h-24 z"/>
    <path class="horns" d="M10 -60 q-8 -8 -3 -20 M26 -60 q8 -8 3 -20"/>
    <path class="hide" d="M8 -58 q-14 0 -15 9 q9 2 15 -3 M28 -58 q14 0 15 9 q-9 2 -15 -3"/>
    <rect class="hide" x="5" y="-64" width="26" height="38" rx="12"/>
    <ellipse class="muzzle" cx="18" cy="-31" rx="11" ry="7"/>
    <path class="features" d="M9 -49 q3 3 6 0 M21 -49 q3 3 6 0 M14 -32 v1 M22 -32 v1"/>
    <circle class="bell" cx="18" cy="-18" r="4.5"/>
  </g>
}
