// The pot of curd, on its garland of marigolds.
import ./game { Game }
import ./layout { pot_y, rope_y, wall_x, x_of }
import ./scatter { festive_color, scatter }

pub view HangingPot(game: Game) {
  (x, y, knot_y) = (x_of(game.lane, game.lane.pot), pot_y(game), rope_y(game.lane))
  wall = wall_x(game.lane)
  garland = "M{-wall} {knot_y - 34} Q{(x - wall) / 2} {knot_y - 8} {x} {knot_y}"
    + " Q{(x + wall) / 2} {knot_y - 8} {wall} {knot_y - 34}"

  <path class="string" d="M{x} {knot_y} V{y - 46}"/>
  <path class="marigolds" d={garland}/>
  <path class="marigolds yellow" d={garland}/>
  <g
    class="pot"
    role="img"
    aria-label={if game.is_pot_broken { "The pot, broken" } else { "The pot of curd" }}
    style.translate="{x}px {y}px"
  >
    <path class="string" d="M-16 -20 L0 -46 L16 -20"/>
    if game.is_pot_broken { <Wreck/> } else { <Belly/> }
    <path class="curd" d="M-14 -23 q14 -14 28 0"/>
    <rect class="clay" x="-18" y="-25" width="36" height="7" rx="3.5"/>
  </g>
  if game.is_pot_broken {
    <g class="splash" style.translate="{x}px {y}px"><Splash/></g>
  }
}

view Belly() {
  <circle class="glow" r="42"/>
  <path class="clay" d="M-13 -20 C-40 -4 -28 26 0 26 S40 -4 13 -20"/>
  <path class="paint" d="M-24 0 l6 7 l6 -5 l6 7 l6 -6 l6 6 l6 -7 l6 5 l6 -7"/>
  <path class="paint dotted" d="M-17 -9 q17 7 35 0 M-14 16 q14 6 29 0"/>
}

// What's left of the pot.
view Wreck() {
  <path
    class="curd"
    d="M-16 -12 v18 a4 4 0 0 0 8 0 v-6 h4 v18 a4 4 0 0 0 8 0 v-18 h4 v3 a4 4 0 0 0 8 0 v-15"
  />
  <path class="clay" d="M-13 -20 q-9 6 -12 15 l9 -3 l6 7 l8 -8 l8 7 l7 -7 l12 4 q-3 -9 -12 -15"/>
}

// The curd, shards and petals that fly out of the pot.
view Splash() {
  for i in 0..60 {
    <g class="falling" style.animation-duration="{1400 + scatter(i, 1200)}ms">
      <g transform="rotate({i * 6}) scale({F64(5 + scatter(i + 3, 12)) / 10.0})">
        match i % 4 {
          0 => <path class="flying clay" d="M-6 -4 l12 -2 l-4 11 z"/>
          1 => <circle class="flying curd" r="6"/>
          else => <ellipse class="flying" rx="6" ry="3" fill={festive_color(i)}/>
        }
      </g>
    </g>
  }
}
