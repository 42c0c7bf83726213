import ./levels { read_route }

test "steps and places read back as they were written" (steps: List<Step>, places: List<Place>) {
  expect read_steps(write_steps(steps)) == steps
  expect read_places(write_places(places)) == places
}

test "the letters are those of the links that have been sent" {
  everyone = Person.all.map(person => Place.person(person))
  expect write_places(everyone + [:cow, :empty]) == "bglyomafskdnrtcw0"
  expect write_steps(read_route("raju ↖↗←→↙↘")) == "r7r9r4r6r1r3"
}

test read_steps {
  "r"   => none
  "r5"  => none
  "w6"  => none
  "é6"  => none
  "r6 " => none
}
