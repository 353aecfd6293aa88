// Returns the entry that holds the public score, and the score that's shown.
fn after(scores: [Score], step: Step = 0.01) -> (Int, Score) {
  var held: Standing? = none
  for at, score in scores { held = climb(held, at + 1, score, step) }
  standing = held else panic("there's a score")
  (standing.entry, standing.shown(step))
}

test "the first entry sets the public score, rounded down" {
  expect after([0]) == (1, 0)
  expect after([0.519999]) == (1, 0.51)
  expect after([1]) == (1, 1)
  expect after([1], 0.03) == (1, 0.99)
}

test "a gain of a whole step moves it, and a smaller one doesn't, even past a round number" {
  expect after([0.505, 0.515]) == (2, 0.51)
  expect after([0.505, 0.514999]) == (1, 0.5)
  expect after([0.505, 0.505, 0.1]) == (1, 0.5)
}

test "small gains count once they add up to a step" {
  expect after([0.5, 0.504, 0.508, 0.512]) == (4, 0.51)
}
