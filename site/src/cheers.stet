// When the crowd cheers, and what for.
import ./game { Game }

pub type Cheer = tiers(Int) | pot

// That many tiers are full after a step, counting from the ground up, and weren't before it.
spec fn completes(before: Game, after: Game, count: Int) -> Bool {
  after.has_tiers(count) and not before.has_tiers(count)
}

// What a step earns from the crowd, if anything. Once the pot is broken, tiers no longer count.
pub fn cheer_for(before: Game, after: Game) -> Cheer? {
  claim (result is some(:pot)) == (after.is_pot_broken and not before.is_pot_broken)
  claim if before.is_pot_broken { result is none }

  // No completed tier is met with silence.
  claim every count: Int {
    if completes(before, after, count) and not before.is_pot_broken { result is not none }
  }

  // A tier that's cheered has just been completed, and is the highest that has.
  claim if result is some(:tiers(count)) {
    completes(before, after, count) and not after.has_tiers(count + 1)
  }

  if before.is_pot_broken { return none }
  if after.is_pot_broken { return :pot }
  count = after.completed_tiers()
  if count <= before.completed_tiers() { return none }
  :tiers(count)
}
