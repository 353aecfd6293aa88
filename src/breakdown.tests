import random
import ./boxes { strip }
import ./matching { Item }
import ./model { Guess, Spot, answers_of, entry_of, model_overlap, model_target }

// The scene has an item of the prediction's label from 0 to 10, and one of another from 4 to 14.
fn false_alarm_at(left: Int, right: Int) -> Column {
  items: List<Item> = [Item { label: 0, box: strip(0, 10) }, Item { label: 1, box: strip(4, 14) }]
  prediction = Prediction { confidence: 1, scene: 0, label: 0, box: strip(left, right) }
  false_alarm(Answers { scenes: Map.of_pairs([(u16(0), items)]) }, prediction, 0.5)
}

test "a false alarm counts as the first kind that fits" {
  expect false_alarm_at(3, 13) == :duplicate
  expect false_alarm_at(9, 14) == :wrong_label
  expect false_alarm_at(9, 13) == :loose
}

test "touching its own item, or barely overlapping another label's, leaves a prediction stray" {
  expect false_alarm_at(10, 14) == :stray
}

// A plain model of README.md's rules for a report. It matches each level afresh, and ranks nothing.
fn model_found(truth: [Spot], kept: [Guess], least: MinOverlap) -> Int {
  Set.of(kept.filter_map(guess => model_target(truth, guess.spot, least))).size
}

fn model_cutoff(truth: [Spot], guesses: [Guess], least: MinOverlap, wanted: Precision) -> Int? {
  qualifying = guesses.filter_map(level => {
    kept = guesses.filter(guess => guess.confidence >= level.confidence)
    found = model_found(truth, kept, least)
    if F64(found) / F64(kept.size) < F64(wanted.units) / 1e3 { return none }
    some((found, Int(level.confidence)))
  })

  qualifying.max().map(((_, confidence)) => confidence)
}

fn model_counts(truth: [Spot], item_count: Int, kept: [Guess], least: MinOverlap) -> Counts {
  found = model_found(truth, kept, least)
  var aimed = 0, wrong_label = 0, loose = 0, stray = 0
  for guess in kept {
    var own = 0.0, other = 0.0
    for item in truth.filter(it => it.scene == guess.spot.scene) {
      ratio = model_overlap(item, guess.spot)
      if item.label == guess.spot.label { own = max(own, ratio) } else { other = max(other, ratio) }
    }

    if own >= F64(least.units) / 100.0 {
      aimed += 1
    } else if other >= F64(least.units) / 100.0 {
      wrong_label += 1
    } else if own > 0.0 {
      loose += 1
    } else {
      stray += 1
    }
  }

  Counts { items: item_count, found, duplicate: aimed - found, wrong_label, loose, stray }
}

fn model_rows(truth: [Spot], kept: [Guess], least: MinOverlap) -> List<Row> {
  var rows = List<Row>()
  for number, label in [false, true] {
    item_count = truth.count(item => item.label == label)
    own = kept.filter(guess => guess.spot.label == label)
    if item_count + own.size > 0 {
      rows.push(Row { label: u16(number), counts: model_counts(truth, item_count, own, least) })
    }
  }

  missed = rows.map(row => row.counts.items - row.counts.found)
  if missed is [first, second] and second > first { rows.reversed() } else { rows }
}

test "a breakdown is the plain model's, with the entry in any order" (
  first: Spot,
  rest: List<Spot>,
  guesses: List<Guess>,
  drawn: (MinOverlap, Precision),
  seed: u64,
) {
  truth = [first] + rest
  var entry = entry_of(guesses), rng = random.new(seed)
  settings: List<(MinOverlap, Precision)> = [drawn, (0.5, 0.001), (0.25, 0.4)]
  for (least, wanted) in settings {
    rng.shuffle(edit entry)
    actual = Breakdown(answers_of(truth), entry, least, wanted)
    level = model_cutoff(truth, guesses, least, wanted)
    kept = guesses.filter(guess => level is some(lowest) and guess.confidence >= lowest)
    expect actual.score == scoring.score(answers_of(truth), entry_of(guesses), least)
    expect actual.cutoff == level
    expect actual.totals == model_counts(truth, truth.size, kept, least)
    expect actual.rows == model_rows(truth, kept, least)
  }
}
