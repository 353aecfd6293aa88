import random
import ./boxes { Rect }
import ./matching { Item }
import ./model { Few, Guess, Spot, answers_of, entry_of, model_score }

// Places that don't overlap each other.
fn place(n: Int) -> Rect {
  Rect { left: n * 10, top: 0, right: n * 10 + 10, bottom: 10 }
}

// Scores (confidence, place) pairs against items in the first places. Each scene has 100 of them.
fn score_of(item_count: Int, guesses: [(Int, Int)]) -> Score {
  var answers = Answers { scenes: Map() }
  for scene in 0..item_count.ceil_div(100) {
    places = List.filled_by(min(100, item_count - scene * 100), n => scene * 100 + n)
    answers.scenes[u16(scene)] = places.map(n => Item { label: 0, box: place(n) })
  }

  predictions = guesses.map(((confidence, n)) => {
    Prediction { confidence, scene: u16(max(n, 0) / 100), label: 0, box: place(n) }
  })

  score(answers, predictions, 0.5)
}

test "finding everything scores 1, and finding nothing scores 0" {
  expect score_of(3, [(9, 0), (5, 1), (0, 2)]) == 1
  expect score_of(3, []) == 0
  expect score_of(3, [(9, 7)]) == 0
}

test "a missed item and a confident false alarm each cost their share" {
  expect score_of(3, [(9, 0), (8, 1)]) == 0.666667
  expect score_of(2, [(9, 0), (8, 7), (7, 1)]) == 0.833333  // (1 + 2/3) / 2
  expect score_of(2, [(9, 7), (8, 0), (7, 1)]) == 0.666667  // The first item earns 2/3 too.
}

test "a duplicate costs what any other false alarm does" {
  expect score_of(2, [(9, 0), (8, 0), (7, 1)]) == 0.833333
  expect score_of(1, [(9, 0), (9, 0)]) == 0.5
}

test "a hit and a false alarm of equal confidence count together" {
  expect score_of(1, [(5, 0), (5, 7)]) == 0.5
  expect score_of(1, [(5, 0), (5, -7)]) == 0.5
}

data Level { hits: Few, misses: Few }
type Levels = List<Level> where 1 <= it.size <= 3

// What the items earn in all, as an exact fraction in its lowest terms. The first level is the most
// confident.
fn exact_total(levels: [Level]) -> (Int, Int) {
  found = List.filled_by(levels.size, at => levels[..at + 1].sum(it => it.hits))
  kept = List.filled_by(levels.size, at => max(1, levels[..at + 1].sum(it => it.hits + it.misses)))
  var total = 0, unit = 1, best = 0
  for count in kept { unit *= count }
  for at, level in reverse levels {
    best = max(best, found[at] * unit / kept[at])
    total += level.hits * best
  }

  (total / total.gcd(unit), unit / total.gcd(unit))
}

// Drawn entries are hardly ever halfway, so this works out how many items would put one there.
test "an average precision that's exactly halfway rounds up, and any other to the nearest" (
  levels: Levels,
) {
  (total, unit) = exact_total(levels)
  if total == 0 { return }

  // Scaling up every level keeps its precision, and makes the total a whole number of halves of a
  // millionth.
  copies = unit / unit.gcd(2_000_000)
  halves = total * copies * 2_000_000 / unit
  var guesses = List<(Int, Int)>(), found = 0
  for at, level in levels {
    guesses += List.filled_by(level.hits * copies, n => (9 - at, found + n))
    guesses += List.filled(level.misses * copies, (9 - at, -1))
    found += level.hits * copies
  }

  var halfway_count = Int(1) << halves.trailing_zeros()
  while halfway_count < found { halfway_count *= 5 }
  expect halves % (2 * halfway_count) == halfway_count
  for item_count in [halfway_count, halfway_count + 1] {
    expect score_of(item_count, guesses).units == (halves + item_count) / (2 * item_count)
  }
}

test "an average precision that's just over a trillionth below halfway rounds down" {
  // 350/843 * 350/593 is 0.2450494999989998.
  guesses = List.filled_by(843, n => (9, if n < 350 { Int(n) } else { -1 }))
  expect score_of(593, guesses) == 0.245049
}

fn agrees_with_model(truth: [Spot], guesses: [Guess], least: MinOverlap) -> Bool {
  millionths = F64(score(answers_of(truth), entry_of(guesses), least).units)
  (millionths - model_score(truth, guesses, least) * 1e6).abs() <= 0.50001  // It's rounded.
}

test "the score is the plain model's" (
  first: Spot,
  rest: List<Spot>,
  guesses: List<Guess>,
  least: MinOverlap,
) {
  expect agrees_with_model([first] + rest, guesses, least)
  expect agrees_with_model([first] + rest, guesses, 0.5)
}

// Drawn boxes seldom land just on a threshold, so this tries every one.
test "the score is the plain model's at every overlap that a contest can have" {
  item = Spot { scene: false, label: false, left: 1, top: 1, width: 4, height: 5 }
  truth = [item, Spot { ..item, left: 3, top: 0 }]
  for hundredths in 1..=100 {
    for width in 2..=5 {
      guesses =
        List.filled_by(4, top => Guess { spot: Spot { ..item, top, width }, confidence: top })
      expect agrees_with_model(truth, guesses, MinOverlap.units(hundredths))
    }
  }
}

test "shuffling an entry leaves its score alone" (
  first: Spot,
  rest: List<Spot>,
  guesses: List<Guess>,
  least: MinOverlap,
  seed: u64,
) {
  (answers, entry) = (answers_of([first] + rest), entry_of(guesses))
  var shuffled = copy entry, rng = random.new(seed)
  rng.shuffle(edit shuffled)
  expect score(answers, shuffled, least) == score(answers, entry, least)
}

test "repeating a prediction never raises the score" (
  first: Spot,
  rest: List<Spot>,
  repeated: Guess,
  guesses: List<Guess>,
  least: MinOverlap,
) {
  answers = answers_of([first] + rest)
  once = score(answers, entry_of(guesses + [repeated]), least)
  expect score(answers, entry_of(guesses + [repeated, repeated]), least) <= once
}
