import random
import ./boxes { Rect }
import ./matching { Item }
import ./model { Guess, Spot, answers_of, entry_of, model_score }

// Places that don't overlap each other.
fn place(n: Int) -> Rect {
  Rect { left: n * 10, top: 0, right: n * 10 + 10, bottom: 10 }
}

// Scores (confidence, place) pairs against one scene, whose items are in the first places.
fn score_of(item_count: Int, guesses: [(Int, Int)]) -> Score {
  items = List.filled_by(item_count, n => Item { label: 0, box: place(n) })
  predictions =
    guesses.map(((confidence, n)) => Prediction { confidence, scene: 0, label: 0, box: place(n) })
  score(Answers { scenes: Map.of_pairs([(u16(0), items)]) }, predictions, 0.5)
}

test "finding everything scores 1, and finding nothing scores 0" {
  expect score_of(3, [(9, 0), (5, 1), (0, 2)]) == 1
  expect score_of(3, []) == 0
  expect score_of(3, [(9, 7)]) == 0
}

test "a missed item and a confident false alarm each cost their share" {
  expect score_of(3, [(9, 0), (8, 1)]) == 0.666667
  expect score_of(2, [(9, 0), (8, 7), (7, 1)]) == 0.833333  // (1 + 2/3) / 2
  expect score_of(2, [(9, 7), (8, 0), (7, 1)]) == 0.666667  // The first item earns 2/3 too.
}

test "a duplicate costs what any other false alarm does" {
  expect score_of(2, [(9, 0), (8, 0), (7, 1)]) == 0.833333
  expect score_of(1, [(9, 0), (9, 0)]) == 0.5
}

test "a hit and a false alarm of equal confidence count together" {
  expect score_of(1, [(5, 0), (5, 7)]) == 0.5
  expect score_of(1, [(5, 0), (5, -7)]) == 0.5
}

fn agrees_with_model(truth: [Spot], guesses: [Guess], least: MinOverlap) -> Bool {
  millionths = F64(score(answers_of(truth), entry_of(guesses), least).units)
  (millionths - model_score(truth, guesses, least) * 1e6).abs() <= 0.50001  // It's rounded.
}

test "the score is the plain model's" (
  first: Spot,
  rest: List<Spot>,
  guesses: List<Guess>,
  least: MinOverlap,
) {
  expect agrees_with_model([first] + rest, guesses, least)
  expect agrees_with_model([first] + rest, guesses, 0.5)
}

// Drawn boxes seldom land just on a threshold, so this tries every one.
test "the score is the plain model's at every overlap that a contest can have" {
  item = Spot { scene: false, label: false, left: 1, top: 1, width: 4, height: 5 }
  truth = [item, Spot { ..item, left: 3, top: 0 }]
  for hundredths in 1..=100 {
    for width in 2..=5 {
      guesses =
        List.filled_by(4, top => Guess { spot: Spot { ..item, top, width }, confidence: top })
      expect agrees_with_model(truth, guesses, MinOverlap.units(hundredths))
    }
  }
}

test "shuffling an entry leaves its score alone" (
  first: Spot,
  rest: List<Spot>,
  guesses: List<Guess>,
  least: MinOverlap,
  seed: u64,
) {
  (answers, entry) = (answers_of([first] + rest), entry_of(guesses))
  var shuffled = copy entry, rng = random.new(seed)
  rng.shuffle(edit shuffled)
  expect score(answers, shuffled, least) == score(answers, entry, least)
}

test "repeating a prediction never raises the score" (
  first: Spot,
  rest: List<Spot>,
  repeated: Guess,
  guesses: List<Guess>,
  least: MinOverlap,
) {
  answers = answers_of([first] + rest)
  once = score(answers, entry_of(guesses + [repeated]), least)
  expect score(answers, entry_of(guesses + [repeated, repeated]), least) <= once
}
