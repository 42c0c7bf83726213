import ./lane { Spot }
import ./people { Person }

fn at(person: Person, tier: Int, column: Int) -> Climber {
  Climber { person, spot: Spot { tier, column }, stamina: person.stamina }
}

test "nobody carries anything in an empty lane, or while all are on the ground" {
  expect shoulder_loads([]) == []
  expect shoulder_loads([at(:lata, 0, 0), at(:dev, 0, 1)]) == [0, 0]
}

test "a climber on one shoulder puts their whole weight on it" {
  expect shoulder_loads([at(:dev, 1, 0), at(:lata, 0, 1), at(:meera, 0, 2)]) == [0, 44, 0]
  expect shoulder_loads([at(:dev, 1, 0), at(:lata, 0, 1), at(:tara, 1, 1)]) == [0, 72, 0]
}

test "weight is halved at each tier, and an odd kilogram goes to the left" {
  team = [
    at(:yusuf, 0, 0), at(:bhima, 0, 1), at(:ganpat, 0, 2), at(:lata, 0, 3),
    at(:farah, 1, 0), at(:meera, 1, 1), at(:arjun, 1, 2),
    at(:nisha, 2, 0), at(:raju, 2, 1),
    at(:chotu, 3, 0),
  ]

  // Nisha passes on 50 and Raju 48. Then Farah passes on 81, Meera 111 and Arjun 88.
  loads = shoulder_loads(team)
  expect loads == [41, 96, 99, 44, 25, 49, 24, 12, 12, 0]
  expect ground_loads(team, loads) == [113, 188, 183, 120, 0, 0, 0, 0, 0, 0]
  expect shoulder_loads(team.reversed()) == loads.reversed()
}

test "someone who's left in the air still has their load, and the others' loads are as usual" {
  team = [at(:kavya, 1, 0), at(:chotu, 2, 0), at(:lata, 1, 3), at(:raju, 0, 3)]
  expect shoulder_loads(team) == [24, 0, 0, 76]
}
