// Everyone who climbs. Weight and strength are in kilograms, and strength is the most that someone
// can carry, not counting themselves. Stamina is how many moves they can spend near that limit.
pub table Person | title: Str | weight: Int | strength: Int | stamina: Int {
  bhima          | "Bhima"    | 92          | 132           | 8
  ganpat         | "Ganpat"   | 84          | 112           | 7
  lata           | "Lata"     | 76          | 100           | 8
  yusuf          | "Yusuf"    | 72          | 88            | 5
  omkar          | "Omkar"    | 88          | 60            | 4
  meera          | "Meera"    | 62          | 76            | 6
  arjun          | "Arjun"    | 64          | 68            | 4
  farah          | "Farah"    | 56          | 60            | 6
  sachin         | "Sachin"   | 54          | 52            | 4
  kavya          | "Kavya"    | 46          | 48            | 5
  dev            | "Dev"      | 44          | 36            | 3
  nisha          | "Nisha"    | 38          | 32            | 4
  raju           | "Raju"     | 36          | 28            | 3
  tara           | "Tara"     | 28          | 16            | 2
  chotu          | "Chotu"    | 24          | 12            | 2
}

// The most that someone can carry without tiring, which is three quarters of their strength.
pub fn Person.easy_load(self) -> Int { @strength * 3 / 4 }

pub fn Person.is_strained_by(self, load: Int) -> Bool { load > @easy_load() }

expect Person.lata.easy_load() == 75
expect Person.lata.is_strained_by(76) and not Person.lata.is_strained_by(75)
