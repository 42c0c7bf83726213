test "a kilogram is 2.2 pounds, to the nearest pound" {
  expect [0, 1, 2, 3, 24, 76, 84, 100, 112, 564].map(it => Unit.lb.figure(it))
    == [0, 2, 4, 7, 53, 167, 185, 220, 246, 1241]
}

test "a change is what the figure would change by" {
  expect Unit.lb.change(0, 24) == 53 and Unit.lb.change(0, 12) == 26
  expect Unit.lb.change(24, -12) == -27 and Unit.lb.change(24, 0) == 0
  expect Unit.kg.change(24, -12) == -12
}

test "parts are the nearest figures if those add up" {
  expect Unit.lb.parts([24, 84, 76]) == [53, 185, 167]
  expect Unit.lb.parts([0, 96, 88]) == [0, 211, 194]
  expect Unit.lb.parts([]) == []
}

test "otherwise the part that's nearest to a half is rounded the other way" {
  // These are 167.2 and 158.4, which make 325.6.
  expect Unit.lb.parts([76, 0, 72]) == [167, 0, 159]

  // These are 52.8 and 61.6, which make 114.4.
  expect Unit.lb.parts([24, 0, 28]) == [53, 0, 61]

  // Each of these is 26.4, and no part takes two of the missing pounds.
  expect Unit.lb.parts([12, 12, 12, 12, 12]) == [27, 27, 26, 26, 26]
}

test "parts add up, and no other way to round them does so with less error" (drawn: [u8; 10]) {
  kilograms = drawn.map(it => Int(it))
  figures = Unit.lb.parts(kilograms)
  errors = List.filled_by(10, i => (10 * figures[i] - 22 * kilograms[i]).abs())
  expect (10 * figures.sum() - 22 * kilograms.sum()).abs() < 5 and errors.all(it => it < 10)
  for choice in 0..1024 {
    other = List.filled_by(10, i => 22 * kilograms[i] / 10 + ((choice >> i) & 1))
    if other.sum() != figures.sum() { continue }
    expect List.filled_by(10, i => (10 * other[i] - 22 * kilograms[i]).abs()).sum() >= errors.sum()
  }

  expect Unit.kg.parts(kilograms) == kilograms
}
