// Scores predictions by average precision: the area under the curve of precision against recall.
import ./boxes { MinOverlap }
import ./matching { Answers, ItemId, Prediction, is_ranked, match_items }

pub type Millionths = Decimal(6)
pub type Score = Millionths where 0 <= it <= 1

// Precision is worked out to twelve places, six more than a score keeps. It's rounded up, so that a
// mean that's exactly halfway between two millionths never falls short and rounds down.
const full_precision = 1_000_000_000_000

// Predictions for scenes that these answers don't cover are left out.
pub fn score(answers: Answers, predictions: [Prediction], least: MinOverlap) -> Score {
  // The score is the mean of what the items earn, to the nearest millionth.
  spec in_order = rank(answers, predictions)
  claim is_rounded_mean(
    result,
    total_earned(in_order, match_items(answers, in_order, least)),
    answers.item_count(),
  )

  ranked = rank(answers, predictions)
  score_matches(ranked, match_items(answers, ranked, least), answers.item_count())
}

// Reordering an entry's predictions never changes its score.
pub proof fn order_is_ignored(
  answers: Answers,
  entry: [Prediction],
  reordered: [Prediction],
  least: MinOverlap,
) {
  require is_permutation(entry, reordered)
  claim score(answers, entry, least) == score(answers, reordered, least)

  prove rank(answers, entry) == rank(answers, reordered)
}

// Two entries that agree on the scenes being scored get the same score, whatever else they say.
pub proof fn other_scenes_are_ignored(
  answers: Answers,
  entry: [Prediction],
  other: [Prediction],
  least: MinOverlap,
) {
  require entry.filter(line => answers.scenes.has(line.scene))
    == other.filter(line => answers.scenes.has(line.scene))
  claim score(answers, entry, least) == score(answers, other, least)

  prove rank(answers, entry) == rank(answers, other)
}

pub proof fn equal_answers_score_alike(
  a: Answers,
  b: Answers,
  entry: [Prediction],
  least: MinOverlap,
) {
  require a == b
  claim if score(a, entry, least) returns one and score(b, entry, least) returns other {
    one == other
  }

  prove rank(a, entry) == rank(b, entry)

  matching.equal_answers_match_alike(a, b, rank(a, entry), least)
}

// Puts the most confident first. It sorts by every field, so nothing is left of the entry's order.
pub fn rank(answers: Answers, predictions: [Prediction]) -> List<Prediction> {
  claim is_ranked(result)

  // No prediction for these scenes is dropped, not even a duplicate.
  claim is_permutation(result, predictions.filter(line => answers.scenes.has(line.scene)))

  predictions.filter(line => answers.scenes.has(line.scene)).sorted().reversed()
}

pub fn score_matches(ranked: [Prediction], matches: [ItemId?], item_count: Int) -> Score {
  proved require is_ranked(ranked) and matches.size == ranked.size

  mean(sum_of_precisions(ranked, matches), item_count)
}

// Each item that's found earns the best precision at its level of confidence or any lower one.
fn sum_of_precisions(ranked: [Prediction], matches: [ItemId?]) -> Int {
  proved require is_ranked(ranked) and matches.size == ranked.size
  claim result == total_earned(ranked, matches)

  // However many boxes are sent, only one that found an item earns anything, and at most 1.
  claim 0 <= result <= matches.count(item => item is not none) * full_precision

  var earned = 0, best_precision = 0, found = matches.count(item => item is not none)
  for at, prediction in reverse ranked {
    invariant found == matches[..at].count(item => item is not none)
    invariant best_precision == best_precision_from(ranked, matches, at)
    invariant 0 <= best_precision <= full_precision
    invariant earned == range_list(at, ranked.size).sum(i => earned_by(ranked, matches, i))
    invariant 0 <= earned <= matches[at..].count(item => item is not none) * full_precision

    // Predictions of equal confidence make one level, so their order among themselves doesn't
    // count.
    if ranked.get(at + 1)?.confidence != prediction.confidence {
      proof level_is_a_prefix(ranked, matches, at)
      best_precision = max(best_precision, (found * full_precision).ceil_div(at + 1))
    }

    if matches[at] is not none {
      earned += best_precision
      found -= 1
    }
  }

  earned
}

// The score is the mean over all items, found or not.
fn mean(earned: Int, item_count: Int) -> Score {
  require item_count > 0
  claim is_rounded_mean(result, earned, item_count)

  Millionths.from_ratio(earned, item_count * full_precision, :half_up)
    else panic("a mean of precisions is at most 1")
}

// Of the predictions that are at least this confident, the share that found an item. Every other,
// whether it's a miss or a duplicate, counts against it.
spec fn precision(ranked: [Prediction], matches: [ItemId?], confidence: Int) -> Int {
  predicted = range_list(0, ranked.size).count(i => ranked[i].confidence >= confidence)
  found = range_list(0, ranked.size)
    .count(i => ranked[i].confidence >= confidence and matches.get(i) is some(some(_)))
  if predicted == 0 { 0 } else { (found * full_precision).ceil_div(predicted) }
}

// The best precision at the confidence of this prediction, or of any that's ranked below it.
spec fn best_precision_from(ranked: [Prediction], matches: [ItemId?], at: Int) -> Int {
  decreases ranked.size - at

  if not (0 <= at < ranked.size) { return 0 }
  max(
    precision(ranked, matches, ranked[at].confidence),
    best_precision_from(ranked, matches, at + 1),
  )
}

spec fn earned_by(ranked: [Prediction], matches: [ItemId?], at: Int) -> Int {
  if matches.get(at) is some(some(_)) { best_precision_from(ranked, matches, at) } else { 0 }
}

spec fn total_earned(ranked: [Prediction], matches: [ItemId?]) -> Int {
  range_list(0, ranked.size).sum(i => earned_by(ranked, matches, i))
}

spec fn is_rounded_mean(score: Score, total: Int, count: Int) -> Bool {
  millionth = count * full_precision / 1_000_000
  -millionth < 2 * (score.units * millionth - total) <= millionth
}

// The predictions that are as confident as the last one of a level are those up to it.
proof fn level_is_a_prefix(ranked: [Prediction], matches: [ItemId?], last: Int) {
  require is_ranked(ranked) and matches.size == ranked.size and 0 <= last < ranked.size
  require ranked.get(last + 1)?.confidence != ranked[last].confidence
  claim precision(ranked, matches, ranked[last].confidence)
    == (matches[..last + 1].count(item => item is not none) * full_precision).ceil_div(last + 1)

  confidence = ranked[last].confidence

  // The list is ranked, so the confident ones all come first. The two counts follow from that.
  prove every i in 0..ranked.size { (ranked[i].confidence >= confidence) == (i <= last) }
  prove every n in 0..=ranked.size {
    range_list(0, n).count(i => ranked[i].confidence >= confidence) == min(n, last + 1)
  }

  prove every n in 0..=ranked.size {
    range_list(0, n)
        .count(i => ranked[i].confidence >= confidence and matches.get(i) is some(some(_)))
      == matches[..min(n, last + 1)].count(item => item is not none)
  }
}
