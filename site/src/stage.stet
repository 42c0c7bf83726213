// The picture in which the game is played.
import ./figure { Figure }
import ./game { Game }
import ./layout { view_box, x_of, y_of }

pub view Stage(game: Game) {
  <svg viewBox={view_box(game.lane)} role="group" aria-label="The street">
    for index, climber in game.team {
      <g
        class="climber"
        transform="translate({x_of(game.lane, climber.spot)} {y_of(game, climber.spot)})"
      >
        <Figure game={game} index={index}/>
      </g>
    }
  </svg>
}
