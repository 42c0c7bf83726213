// Asking the coach for the next step.
import worker
import ./coach { Hint }
import ./game { Step }
import ./session

// A route from the start of a level.
data Trail { level_id: Text, route: List<Step> }

live here = Trail { level_id: session.level.id, route: session.route }

// The coach's last plan is kept while the player follows it, so that hints never go in circles.
var plan: Trail? = none

pub var hint: Hint? = none
pub live suggested_step: Step? = if @hint is some(:suggestion(step, _)) { step } else { none }

// A hint is about one position, so it goes as soon as that changes, even if it isn't ready.
// It goes too if a link brings a better route.
task drop_stale_hint {
  restart on @here, session.level.route

  ask.stop()
  @hint = none
}

// The first press shows a step, and the second makes it.
pub fn press() {
  if @suggested_step is some(step) {
    session.select(step.person)
    session.move(step.direction)
  } else if not session.game.is_finished() {
    ask()
  }
}

action ask() {
  skip if running

  session.select(none)
  if suggest_from(Trail { level_id: session.level.id, route: session.level.route }) { return }
  if @plan is some(plan) and suggest_from(plan) { return }

  @hint = :thinking
  (start, game) = (@here, session.game)
  match await worker.run(() => coach.find_route(game)) {
    none => @hint = :unavailable
    some(none) => @hint = :no_way
    some(some(rest)) => {
      found = Trail { ..start, route: start.route + rest }
      @plan = found
      _ = suggest_from(found)
    }
  }
}

// Suggests the trail's next step, or returns false if the player isn't on that trail.
fn suggest_from(trail: Trail) -> Bool {
  made = session.moves
  step = trail.route.get(made) else return false
  if trail.level_id != @here.level_id or trail.route[..made] != @here.route { return false }
  @hint = :suggestion(step, trail.route.size - made)

  // The player may have picked someone while the coach was thinking.
  if session.selected is none { session.select(step.person) }
  true
}
