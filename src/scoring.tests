import random
import ./boxes { Rect }
import ./matching { Item }

// Places that don't overlap each other.
fn place(n: Int) -> Rect {
  Rect { left: n * 10, top: 0, right: n * 10 + 10, bottom: 10 }
}

// Scores (confidence, place) pairs against one scene, whose items are in the first places.
fn score_of(item_count: Int, guesses: [(Int, Int)]) -> Score {
  items = List.filled_by(item_count, n => Item { label: 0, box: place(n) })
  predictions =
    guesses.map(((confidence, n)) => Prediction { confidence, scene: 0, label: 0, box: place(n) })
  score(Answers { scenes: Map.of_pairs([(u16(0), items)]) }, predictions, 0.5)
}

test "finding everything scores 1, and finding nothing scores 0" {
  expect score_of(3, [(9, 0), (5, 1), (0, 2)]) == 1
  expect score_of(3, []) == 0
  expect score_of(3, [(9, 7)]) == 0
}

test "a missed item and a confident false alarm each cost their share" {
  expect score_of(3, [(9, 0), (8, 1)]) == 0.666667
  expect score_of(2, [(9, 0), (8, 7), (7, 1)]) == 0.833333  // (1 + 2/3) / 2
  expect score_of(2, [(9, 7), (8, 0), (7, 1)]) == 0.666667  // The first item earns 2/3 too.
}

test "a duplicate costs what any other false alarm does" {
  expect score_of(2, [(9, 0), (8, 0), (7, 1)]) == 0.833333
  expect score_of(1, [(9, 0), (9, 0)]) == 0.5
}

test "a hit and a false alarm of equal confidence count together" {
  expect score_of(1, [(5, 0), (5, 7)]) == 0.5
  expect score_of(1, [(5, 0), (5, -7)]) == 0.5
}

// The generated cases are crowded, so that boxes overlap and confidences tie.
type Few = Int where 0 <= it <= 3
data Spot { scene: Bool, label: Bool, left: Few, extra_width: Few }
data Guess { spot: Spot, confidence: Few }

fn Spot.right(self) -> Int { @left + @extra_width + 2 }

fn Spot.item(self) -> Item {
  box = Rect { left: @left, top: 0, right: @right(), bottom: 1 }
  Item { label: if @label { 1 } else { 0 }, box }
}

fn answers_of(truth: [Spot]) -> Answers {
  Answers {
    scenes: Map.of_pairs([
      (u16(0), truth.filter(spot => not spot.scene).map(spot => spot.item())),
      (u16(1), truth.filter(spot => spot.scene).map(spot => spot.item())),
    ]),
  }
}

fn entry_of(guesses: [Guess]) -> List<Prediction> {
  guesses.map(guess => {
    Item { label, box } = guess.spot.item()
    Prediction {
      confidence: guess.confidence,
      scene: if guess.spot.scene { 1 } else { 0 },
      label,
      box,
    }
  })
}

// A plain model, in floats, which shares no code with the scorer and sorts nothing.
fn model_target(truth: [Spot], guess: Spot) -> Size? {
  var best: Size? = none, best_overlap = 0.0
  for at, item in truth {
    if item.scene != guess.scene or item.label != guess.label { continue }
    both = min(item.right(), guess.right()) - max(item.left, guess.left)
    either = max(item.right(), guess.right()) - min(item.left, guess.left)
    ratio = F64(both) / F64(either)
    if ratio >= 0.5 and ratio > best_overlap { (best, best_overlap) = (at, ratio) }
  }

  best
}

fn model_score(truth: [Spot], guesses: [Guess]) -> F64 {
  var total = 0.0
  for item in 0..truth.size {
    var best_precision = 0.0
    for threshold in 0..=3 {
      kept = guesses.filter(guess => guess.confidence >= threshold)
      found = Set.of(kept.filter_map(guess => model_target(truth, guess.spot)))
      if found.has(item) {
        best_precision = max(best_precision, F64(found.size) / F64(kept.size))
      }
    }

    total += best_precision
  }

  total / F64(truth.size)
}

test "the score is the plain model's" (first: Spot, rest: List<Spot>, guesses: List<Guess>) {
  truth = [first] + rest
  millionths = F64(score(answers_of(truth), entry_of(guesses), 0.5).units)
  expect (millionths - model_score(truth, guesses) * 1e6).abs() <= 0.50001  // It's rounded.
}

test "shuffling an entry leaves its score alone" (
  first: Spot,
  rest: List<Spot>,
  guesses: List<Guess>,
  seed: u64,
) {
  (answers, entry) = (answers_of([first] + rest), entry_of(guesses))
  var shuffled = copy entry, rng = random.new(seed)
  rng.shuffle(edit shuffled)
  expect score(answers, shuffled, 0.5) == score(answers, entry, 0.5)
}

test "repeating a prediction never raises the score" (
  first: Spot,
  rest: List<Spot>,
  repeated: Guess,
  guesses: List<Guess>,
) {
  answers = answers_of([first] + rest)
  once = score(answers, entry_of(guesses + [repeated]), 0.5)
  expect score(answers, entry_of(guesses + [repeated, repeated]), 0.5) <= once
}
