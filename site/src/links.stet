// What follows the # in a pot's link, as in "pot=1.T3VyIExhbmU.morning.2.1.rym0.r9r6r6r3". The
// parts are a version, the title, the sky, the tiers, the base, the places and the par's route. The
// route comes last, so a link that's cut short can't finish its pot.
import codec
import ./codes
import ./designs { Design, Setup }
import ./levels { Sky }
import ./pots { Pot, proves_par }

const opening = "pot=1"

pub fn write(pot: Pot) -> Text {
  (design, setup) = (pot.design, pot.design.setup)
  "{opening}.{codec.base64_url(design.title)}.{design.sky.name}.{setup.tiers}.{setup.base}"
    + ".{codes.write_places(setup.places)}.{codes.write_steps(pot.route)}"
}

// Whether this is meant as a pot's link, however little of it is left.
pub fn is_link(fragment: Str) -> Bool {
  fragment.starts_with("pot=") or (fragment != "" and "pot=".starts_with(fragment))
}

pub fn read(fragment: Str) -> Pot? {
  claim if result is some(pot) {
    pot.design.is_sound() and proves_par(pot.design, pot.route) and pot.is_untouched()
  }

  [version, title, sky, tiers, base, places, route] = fragment.split('.').list() else return none
  if version != opening { return none }
  design = Design {
    title: try read_title(title),
    sky: try Sky.from_name(sky),
    setup: Setup {
      places: try codes.read_places(places),
      tiers: try tiers.to_int(),
      base: try base.to_int(),
    },
  }.trimmed()

  if design.flaw() is not none { return none }
  var pot = Pot.draft(design)
  pot.offer(try codes.read_steps(route))
  if pot.is_draft() { none } else { pot }
}

// The maker's field has one line, and a title of many would push the lane off a phone's screen.
fn read_title(code: Str) -> Text? {
  bytes = try codec.from_base64_exact(code, codec.base64_url_safe)
  (try bytes.utf8()).replace("\n", " ")
}
