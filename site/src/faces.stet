// What each teammate looks like. A head is drawn around the origin.
import ./people { Person }

pub type Mood = calm | straining | alarmed | joyful
type Style = plain | mustache | beard | bun | braids

table style_of(person: Person) -> Style {
  :bhima or :ganpat or :omkar        => :mustache
  :yusuf or :arjun                   => :beard
  :lata or :meera or :farah          => :bun
  :kavya or :nisha or :tara          => :braids
  :sachin or :dev or :raju or :chotu => :plain
}

pub table skin_of(person: Person) -> Literal {
  :bhima or :meera or :sachin or :nisha or :raju => "#a9693f"
  :ganpat or :yusuf or :kavya or :dev or :tara   => "#c98a58"
  :lata or :omkar or :arjun or :farah or :chotu  => "#dda06c"
}

pub table shirt_of(person: Person) -> Literal {
  :bhima  => "#27408b"
  :ganpat => "#0b7a75"
  :lata   => "#a3236d"
  :yusuf  => "#2e7d32"
  :omkar  => "#7b4b2a"
  :meera  => "#6a3fb5"
  :arjun  => "#1669c1"
  :farah  => "#b8431f"
  :sachin => "#47606e"
  :kavya  => "#d12c6a"
  :dev    => "#5f7a12"
  :nisha  => "#9032a8"
  :raju   => "#00799e"
  :tara   => "#c62f3e"
  :chotu  => "#d35400"
}

table mouth_of(mood: Mood) -> Str {
  :calm      => "M-4 8 q4 3.5 8 0 q-4 2 -8 0"
  :straining => "M-4.5 7.5 h9 v3.5 h-9 z"
  :alarmed   => "M0 7 a2.5 3 0 1 0 .01 0"
  :joyful    => "M-5 7 h10 a5 5.5 0 0 1 -10 0"
}

table brows_of(mood: Mood) -> Str {
  :straining       => "M-8.5 -3.5 l6 2 M8.5 -3.5 l-6 2"
  :alarmed         => "M-8.5 -2 l5 -2 M8.5 -2 l-5 -2"
  :calm or :joyful => ""
}

pub view Head(person: Person, mood: Mood) {
  live style = style_of(person)

  if @style == :bun { <circle class="hair" cy="-18" r="7"/> }
  if @style == :braids {
    <path class="braids" d="M-13 -2 q-6 8 -3 17 M13 -2 q6 8 3 17"/>
  }
  <circle r="15" fill={skin_of(person)}/>
  <path class="hair" d="M-15.5 -4 a15.8 14 0 0 1 0 -1 a16.2 16.2 0 0 1 31 0 v1 q-15.5 -8 -31 0"/>
  <path class="headband" d="M-14 -6.5 q14 -5 28 0 l6 -4 m-6 4 l7 2"/>
  if @style == :beard {
    <path class="hair" d="M-15 1 a15 16.5 0 0 0 30 0 q-5 12 -15 12 t-15 -12"/>
  }
  <circle class="hair" cx="-5.5" cy="1" r="1.8"/>
  <circle class="hair" cx="5.5" cy="1" r="1.8"/>
  <path class="brows" d={brows_of(mood)}/>
  <path class="mouth" class.gritted={mood == :straining} d={mouth_of(mood)}/>
  if @style == :mustache {
    <path class="hair" d="M0 4 q6 -1 10 2 q-5 3 -10 .5 q-5 2.5 -10 -.5 q4 -3 10 -2"/>
  }
  if mood == :straining { <path class="sweat" d="M-17 -6 q-7 9 0 9 t0 -9"/> }
}
