// What the page says about a game, a design or a link, and what the coach and the crowd say.
import ./cheers { Cheer }
import ./coach { Hint }
import ./designs { Flaw, Place, Setup }
import ./game { Game, Refusal }
import ./people { Person }
import ./safety { Harm }
import ./shelf
import ./units { Unit }

pub fn explain(refusal: Refusal, unit: Unit) -> Text {
  match refusal {
    :finished => "This pot is done."
    :not_in_team => "Pick a climber first."
    :no_foothold => "There's no foothold that way."
    :taken => "Someone is already standing there."
    :unsafe(harms) => harms.map(harm => explain_harm(harm, unit)).join(" ")
  }
}

fn explain_harm(harm: Harm, unit: Unit) -> Text {
  person = harm.person
  match harm.trouble {
    :unsupported => "{person.title} would have nobody to stand on."
    :unbalanced => "{person.title} would topple: nobody can carry while on one foot."
    :overloaded(load) => "{person.title} would carry {unit.amount(load)}, "
      + "and can bear only {unit.figure(person.strength)}."
    :exhausted(load) =>
      "{person.title} is out of stamina, and can bear only {unit.amount(person.easy_load())} now, "
        + "not {unit.figure(load)}."
  }
}

// What someone shouts when a step is refused for their sake.
pub fn outcry(harm: Harm) -> Text {
  match harm.trouble {
    :unsupported | :unbalanced => "I'll fall!"
    :overloaded(_) => "Too heavy!"
    :exhausted(_) => "Too tired!"
  }
}

// The most useful thing to say about a position.
pub fn advice(game: Game, moves: Int, selected: Person?) -> Text {
  if game.is_finished() { return "The pot is broken, and everyone is safely down." }
  if game.is_stuck() {
    // Only a draft can be at a dead end before its first move, since any other pot has a route.
    way_out = if moves == 0 {
      "Change the pot, with Edit in the list of pots."
    } else {
      "Undo a few moves."
    }

    return "Nobody can move safely from here. {way_out}"
  }

  for i, climber in game.team {
    if climber.stamina == 0 and climber.person.is_strained_by(game.loads[i]) {
      return "{climber.person.title} is out of stamina. Your next move has to lighten that load."
    }
  }

  if game.is_pot_broken {
    return "The pot is broken! Now bring everyone down: {game.count_aloft()} to go."
  }

  if game.team.first_where(climber => climber.spot == game.lane.pot) is some(top) {
    return "{top.person.title} needs a shoulder under the other foot to break the pot."
  }

  person = selected else return "Pick a climber to move."
  if game.directions_for(person).is_empty() {
    return "{person.title} is hemmed in. Pick someone else."
  }

  "Pick an arrow to move {person.title}."
}

pub fn describe_hint(given: Hint, moves: Int) -> Text {
  match given {
    :thinking => "The coach is thinking…"
    :no_way if moves == 0 =>
      "The coach found no way to finish, but there may be one. Try it yourself, or edit the pot."
    :no_way => "The coach can't see a way to finish from here. Undo a few moves, and ask again."
    :unavailable => "The coach couldn't be reached. Ask again in a moment."
    :suggestion(step, moves_left) => "Move {step.person.title} {step.direction.words}. The coach can finish in {moves_left.with_noun("move", "moves")}."
  }
}

// What the crowd shouts. No pyramid has more than three tiers below the one who breaks the pot.
pub fn chant(cheer: Cheer) -> Text {
  match cheer {
    :tiers(1) => "The base is set! Chala!"
    :tiers(2) => "Two tiers! Shabash!"
    :tiers(_) => "Three tiers! Wah, wah!"
    :pot => "Govinda ala re!"
  }
}

pub fn explain_flaw(flaw: Flaw, setup: Setup) -> Text {
  match flaw {
    :bad_title => "The title needs 1 to {designs.longest_title} characters."
    :bad_size => "A pot needs 3 to 10 places, and two to four tiers."
    :twice(person) => "{person.title} can't stand in two places."
    :two_cows => "There's only one cow."
    :base_outside => "The base has to be inside the lane, which has {setup.places.size} places."
    :base_on_cow => "The base can't stand on the cow."
    :too_few(needed) => "A pyramid of {setup.tiers} tiers takes at least {needed} people."
  }
}

pub const no_room = "You have {shelf.most_pots} pots, which is the most. Delete one to make room."
pub const no_room_for_link = "That link's pot wasn't added. {no_room}"
pub const bad_link = "That link can't be used. It may have been cut short or changed."

pub fn describe_place(place: Place, unit: Unit) -> Text {
  match place {
    :empty => "Empty"
    :cow => "The cow"
    :person(it) => "{it.title}: {unit.amount(it.weight)}, strength {unit.figure(it.strength)}, "
      + "stamina {it.stamina}"
  }
}
