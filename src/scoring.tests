import random
import ./boxes { Rect }
import ./matching { Item }

// Places that don't overlap each other.
fn place(n: Int) -> Rect {
  Rect { left: n * 10, top: 0, right: n * 10 + 10, bottom: 10 }
}

// Scores (confidence, place) pairs against one scene, whose items are in the first places.
fn score_of(item_count: Int, guesses: [(Int, Int)]) -> Score {
  items = List.filled_by(item_count, n => Item { label: 0, box: place(n) })
  predictions =
    guesses.map(((confidence, n)) => Prediction { confidence, scene: 0, label: 0, box: place(n) })
  score(Answers { scenes: Map.of_pairs([(u16(0), items)]) }, predictions, 0.5)
}

test "finding everything scores 1, and finding nothing scores 0" {
  expect score_of(3, [(9, 0), (5, 1), (0, 2)]) == 1
  expect score_of(3, []) == 0
  expect score_of(3, [(9, 7)]) == 0
}

test "a missed item and a confident false alarm each cost their share" {
  expect score_of(3, [(9, 0), (8, 1)]) == 0.666667
  expect score_of(2, [(9, 0), (8, 7), (7, 1)]) == 0.833333  // (1 + 2/3) / 2
  expect score_of(2, [(9, 7), (8, 0), (7, 1)]) == 0.666667  // The first item earns 2/3 too.
}

test "a duplicate costs what any other false alarm does" {
  expect score_of(2, [(9, 0), (8, 0), (7, 1)]) == 0.833333
  expect score_of(1, [(9, 0), (9, 0)]) == 0.5
}

test "a hit and a false alarm of equal confidence count together" {
  expect score_of(1, [(5, 0), (5, 7)]) == 0.5
  expect score_of(1, [(5, 0), (5, -7)]) == 0.5
}

// The generated cases are crowded, so that boxes overlap and confidences tie.
type Few = Int where 0 <= it <= 3
type Side = Int where 2 <= it <= 5
data Spot { scene: Bool, label: Bool, left: Few, top: Few, width: Side, height: Side }
data Guess { spot: Spot, confidence: Few }

fn Spot.item(self) -> Item {
  box = Rect { left: @left, top: @top, right: @left + @width, bottom: @top + @height }
  Item { label: if @label { 1 } else { 0 }, box }
}

fn answers_of(truth: [Spot]) -> Answers {
  Answers {
    scenes: Map.of_pairs([
      (u16(0), truth.filter(spot => not spot.scene).map(spot => spot.item())),
      (u16(1), truth.filter(spot => spot.scene).map(spot => spot.item())),
    ]),
  }
}

fn entry_of(guesses: [Guess]) -> List<Prediction> {
  guesses.map(guess => {
    Item { label, box } = guess.spot.item()
    Prediction {
      confidence: guess.confidence,
      scene: if guess.spot.scene { 1 } else { 0 },
      label,
      box,
    }
  })
}

// A plain model, in floats, which shares no code with the scorer and sorts nothing.
fn Spot.covers(self, x: Int, y: Int) -> Bool { 0 <= x - @left < @width and 0 <= y - @top < @height }

fn model_overlap(a: Spot, b: Spot) -> F64 {
  var both = 0
  for x in a.left..a.left + a.width {
    for y in a.top..a.top + a.height {
      if b.covers(x, y) { both += 1 }
    }
  }

  F64(both) / F64(a.width * a.height + b.width * b.height - both)
}

fn model_target(truth: [Spot], guess: Spot, least: MinOverlap) -> Size? {
  var best: Size? = none, best_overlap = 0.0
  for at, item in truth {
    if item.scene != guess.scene or item.label != guess.label { continue }
    ratio = model_overlap(item, guess)
    if ratio >= F64(least.units) / 100.0 and ratio > best_overlap {
      (best, best_overlap) = (at, ratio)
    }
  }

  best
}

fn model_score(truth: [Spot], guesses: [Guess], least: MinOverlap) -> F64 {
  var best_precisions = List.filled(truth.size, 0.0)
  for threshold in 0..=3 {
    kept = guesses.filter(guess => guess.confidence >= threshold)
    found = Set.of(kept.filter_map(guess => model_target(truth, guess.spot, least)))
    for item in found {
      best_precisions[item] = max(best_precisions[item], F64(found.size) / F64(kept.size))
    }
  }

  best_precisions.sum() / F64(truth.size)
}

fn agrees_with_model(truth: [Spot], guesses: [Guess], least: MinOverlap) -> Bool {
  millionths = F64(score(answers_of(truth), entry_of(guesses), least).units)
  (millionths - model_score(truth, guesses, least) * 1e6).abs() <= 0.50001  // It's rounded.
}

test "the score is the plain model's" (
  first: Spot,
  rest: List<Spot>,
  guesses: List<Guess>,
  least: MinOverlap,
) {
  expect agrees_with_model([first] + rest, guesses, least)
  expect agrees_with_model([first] + rest, guesses, 0.5)
}

// Drawn boxes seldom land just on a threshold, so this tries every one.
test "the score is the plain model's at every overlap that a contest can have" {
  item = Spot { scene: false, label: false, left: 1, top: 1, width: 4, height: 5 }
  truth = [item, Spot { ..item, left: 3, top: 0 }]
  for hundredths in 1..=100 {
    for width in 2..=5 {
      guesses =
        List.filled_by(4, top => Guess { spot: Spot { ..item, top, width }, confidence: top })
      expect agrees_with_model(truth, guesses, MinOverlap.units(hundredths))
    }
  }
}

test "shuffling an entry leaves its score alone" (
  first: Spot,
  rest: List<Spot>,
  guesses: List<Guess>,
  least: MinOverlap,
  seed: u64,
) {
  (answers, entry) = (answers_of([first] + rest), entry_of(guesses))
  var shuffled = copy entry, rng = random.new(seed)
  rng.shuffle(edit shuffled)
  expect score(answers, shuffled, least) == score(answers, entry, least)
}

test "repeating a prediction never raises the score" (
  first: Spot,
  rest: List<Spot>,
  repeated: Guess,
  guesses: List<Guess>,
  least: MinOverlap,
) {
  answers = answers_of([first] + rest)
  once = score(answers, entry_of(guesses + [repeated]), least)
  expect score(answers, entry_of(guesses + [repeated, repeated]), least) <= once
}
