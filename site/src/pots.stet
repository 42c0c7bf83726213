// A pot of the player's own, with its par and its game.
import ./codes
import ./designs { Design }
import ./game { Step }
import ./levels { Level }
import ./progress { Attempt, after_step, finishes, played, replay }

pub const longest_par = 500

// `route` is the one that set the par, and is empty in a draft. `steps` are the game so far.
// `stars` can't be worked out from `best`, since they stay when the par falls.
pub type Pot {
  pub readonly design: Design,
  pub readonly route: List<Step> = [],
  pub readonly steps: List<Step> = [],
  pub readonly best: Int? = none,
  pub readonly stars: Int = 0,
}
  claim @design.is_sound()
  // A pot that shows a par can really be finished in that many moves.
  claim @route.is_empty() or proves_par(@design, @route)
  claim 0 <= @stars <= 3 and (@stars > 0) == (@best is not none and not @route.is_empty())

// The rules allow every step, and the last of them finishes the pot.
pub spec fn proves_par(design: Design, route: [Step]) -> Bool {
  route.size <= 500 and played(design.level([]).start(), route) is some(game) and game.is_finished()
}

pub fn Pot.draft(design: Design) -> Pot {
  proved require design.is_sound()
  claim result.design == design and result.is_draft() and result.is_untouched()

  Pot { design }
}

pub spec fn Pot.is_untouched(self) -> Bool { @steps.is_empty() and @best is none and @stars == 0 }

pub fn Pot.is_draft(self) -> Bool { @route.is_empty() }

pub fn Pot.level(self) -> Level { @design.level(@route) }

pub fn Pot.attempt(self) -> Attempt {
  claim played(@design.level([]).start(), result.route) == result.game
  claim every step: Step {
    played(@design.level([]).start(), result.route + [step]) == after_step(result.game, step)
  }

  replay(@design.level([]), @steps)
}

// It has the stars that its best earns against today's par, or those that it had, if they're more.
pub spec fn Pot.has_stars_for_best(self, earlier: Int) -> Bool {
  match @best {
    some(best) if not @is_draft() => @stars == max(earlier, @level().stars_for(best))
    else => @stars == earlier
  }
}

// Makes the route the par's, if it finishes the pot, and sooner than any before it.
pub fn Pot.offer(edit self, route: [Step]) {
  spec is_shorter = (old self).is_draft() or route.size < (old @route).size
  claim @route == if is_shorter and proves_par(@design, route) { route } else { old @route }
  claim identical(self, Pot { ..old self, route: @route, stars: @stars })
  claim @has_stars_for_best(old @stars)

  if route.size <= longest_par and (@is_draft() or route.size < @route.size) {
    tried = replay(@level(), route)
    if tried.route.size == route.size and tried.game.is_finished() { @route = route }
  }

  @stars = max(@stars, stars_earned(@design.level(@route), @best))
}

fn stars_earned(level: Level, best: Int?) -> Int {
  if best is some(moves) and not level.is_draft() { level.stars_for(moves) } else { 0 }
}

// A step that the rules refuse is left out.
pub fn Pot.add_step(edit self, step: Step) {
  spec before = (old self).attempt()
  spec made = before.route + [step]
  claim if before.game.allows(step) { @steps == made } else { identical(self, old self) }
  claim @design == old @design

  // Only a finish changes the best, the par or the stars.
  claim if finishes(before.game, step) {
    sets_par = made.size <= 500 and ((old self).is_draft() or made.size < (old @route).size)
    @best == min(made.size, (old @best) else made.size)
      and @route == (if sets_par { made } else { old @route })
      and (@stars == 3 or not sets_par)
      and @has_stars_for_best(old @stars)
  } else {
    identical(self, Pot { ..old self, steps: @steps })
  }

  attempt = @attempt()
  game = after_step(attempt.game, step) else return
  steps = attempt.route + [step]
  @steps = steps
  if game.is_finished() {
    @offer(steps)
    @best = min(steps.size, @best else steps.size)
    @stars = max(@stars, stars_earned(@design.level(@route), @best))
  }
}

// Returns false, and changes nothing, if the game isn't the one that was `seen`.
pub fn Pot.rewind(edit self, seen: [Step], moves: Size) -> Bool {
  spec made = (old self).attempt().route
  claim result == (made == seen)
  claim @steps == if result { made[..min(moves, made.size)] } else { old @steps }
  claim identical(self, Pot { ..old self, steps: @steps })

  @steps = @attempt().rewound(seen, moves) else return false
  true
}

// Steps are saved in code, since all the pots are written out at each move.
pub data SavedPot { design: Design, route: Text, steps: Text, best: Int?, stars: Int }

pub Pot is StandIn {
  fn stand_in(self) -> SavedPot {
    (route, steps) = (codes.write_steps(@route), codes.write_steps(@steps))
    SavedPot { design: @design, route, steps, best: @best, stars: @stars }
  }

  // A saved par is believed no more than a link's is. An earlier version saved titles untrimmed.
  fn from_stand_in(take saved: SavedPot) -> Pot? {
    design = saved.design.trimmed()
    if design.flaw() is not none { return none }
    route = try codes.read_steps(saved.route)
    var pot = Pot.draft(design)
    pot.offer(route)
    has_stars = saved.best is not none and not route.is_empty()
    if pot.route != route or not 0 <= saved.stars <= 3 or (saved.stars > 0) != has_stars {
      return none
    }

    Pot { ..pot, steps: try codes.read_steps(saved.steps), best: saved.best, stars: saved.stars }
  }
}
