// Where things go in the picture. The origin is on the ground in the middle of the lane, and y
// grows downward. People differ in height, so a foothold's height depends on who is under it.
import ./formation { footing }
import ./game { Game }
import ./lane { Lane, Spot }
import ./people { Person }

pub const half_column = 42

// This stands in for a person's height where there's nobody yet.
const usual_height = 106
const room_for_a_tier = 112
const foreground_depth = 92

pub fn shoulder_height(person: Person) -> Int { 84 + person.weight * 4 / 9 }

pub fn hip_y(person: Person) -> Int { -shoulder_height(person) * 9 / 20 }

pub fn half_width(person: Person) -> Int { 16 + person.weight / 8 }

pub fn x_of(lane: Lane, spot: Spot) -> Int { (spot.across() - (lane.width - 1)) * half_column }

// The heights of the left and the right foot of whoever stands on a foothold.
pub fn feet_ys(game: Game, spot: Spot) -> (Int, Int) {
  match footing(game.team, spot) {
    :two_shoulders(left, right) => (shoulder_y(game, left), shoulder_y(game, right))
    :one_shoulder(only) => (shoulder_y(game, only), shoulder_y(game, only))
    :ground | :thin_air => (-spot.tier * usual_height, -spot.tier * usual_height)
  }
}

pub fn y_of(game: Game, spot: Spot) -> Int {
  (left, right) = feet_ys(game, spot)
  (left + right) / 2
}

fn shoulder_y(game: Game, index: Int) -> Int {
  y_of(game, game.team[index].spot) - shoulder_height(game.team[index].person)
}

// The pot is let up and down on its string, to hang just over the head of whoever is under it.
pub fn pot_y(game: Game) -> Int {
  under = game.team.first_where(climber => climber.spot == game.lane.pot)
  height = under.map(climber => shoulder_height(climber.person)) else usual_height
  y_of(game, game.lane.pot) - height - 64
}

// The distance from the middle of the lane to either end.
pub fn half_length(lane: Lane) -> Int { lane.width * half_column + 8 }

// The distance from the middle of the lane to the houses on either side.
pub fn wall_x(lane: Lane) -> Int { half_length(lane) + 6 }

pub fn top_y(lane: Lane) -> Int { -(lane.tier_count() * room_for_a_tier + 150) }

pub fn rope_y(lane: Lane) -> Int { top_y(lane) + 34 }

// The part of the picture that's always in view. The street runs on past it, to fill any window.
pub fn view_box(lane: Lane) -> Text {
  "{-half_length(lane)} {top_y(lane)} {2 * half_length(lane)} {foreground_depth - top_y(lane)}"
}
