// Routes and places in a few letters, for links and saves. Those outlast the page that wrote them,
// so no letter here may change its meaning.
import ./designs { Place }
import ./game { Step }
import ./lane { Direction }
import ./people { Person }

table letter_of(person: Person) -> Str {
  :bhima  => "b"
  :ganpat => "g"
  :lata   => "l"
  :yusuf  => "y"
  :omkar  => "o"
  :meera  => "m"
  :arjun  => "a"
  :farah  => "f"
  :sachin => "s"
  :kavya  => "k"
  :dev    => "d"
  :nisha  => "n"
  :raju   => "r"
  :tara   => "t"
  :chotu  => "c"
}

// These lie around the 5 on a number pad.
table digit_of(direction: Direction) -> Str {
  :up_left    => "7"
  :up_right   => "9"
  :left       => "4"
  :right      => "6"
  :down_left  => "1"
  :down_right => "3"
}

fn read_person(letter: u8) -> Person? {
  Person.all.first_where(person => letter_of(person)[0] == letter)
}

// Raju ↗ → is "r9r6".
pub fn write_steps(steps: [Step]) -> Text {
  steps.map(step => "{letter_of(step.person)}{digit_of(step.direction)}").join("")
}

pub fn read_steps(code: Str) -> List<Step>? {
  var steps = List<Step>()
  for pair in code.bytes.chunks(2) {
    [letter, digit] = pair else return none
    direction = try Direction.all.first_where(it => digit_of(it)[0] == digit)
    steps.push(Step { person: try read_person(letter), direction })
  }

  steps
}

pub fn write_places(places: [Place]) -> Text {
  letters = places.map(place => match place {
    :empty => "0"
    :cow => "w"
    :person(person) => letter_of(person)
  })

  letters.join("")
}

pub fn read_places(code: Str) -> List<Place>? {
  var places = List<Place>()
  for letter in code.bytes {
    places.push(match letter {
      '0' => :empty
      'w' => :cow
      else => :person(try read_person(letter))
    })
  }

  places
}
