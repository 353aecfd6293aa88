// Scores predictions by average precision: the area under the curve of precision against recall.
import ./boxes { MinOverlap }
import ./matching { Answers, ItemId, Prediction, match_items }

pub type Millionths = Decimal(6)
pub type Score = Millionths where 0 <= it <= 1

// Precision is worked out to twelve places, six more than a score keeps.
const full_precision = 1_000_000_000_000

// A level of confidence: how many predictions are at least that confident, and how many of them
// found an item.
data Level { predicted: Size, found: Size }

// Predictions for scenes that these answers don't cover are left out.
pub fn score(answers: Answers, predictions: [Prediction], least: MinOverlap) -> Score {
  score_ranked(answers, rank(answers, predictions), least)
}

// Reordering an entry's predictions never changes its score.
pub proof fn order_is_ignored(
  answers: Answers,
  entry: [Prediction],
  reordered: [Prediction],
  least: MinOverlap,
) {
  require is_permutation(entry, reordered)
  claim score(answers, entry, least) == score(answers, reordered, least)
}

// Two entries that agree on the scenes being scored get the same score, whatever else they say.
pub proof fn other_scenes_are_ignored(
  answers: Answers,
  entry: [Prediction],
  other: [Prediction],
  least: MinOverlap,
) {
  require entry.filter(line => answers.scenes.has(line.scene))
    == other.filter(line => answers.scenes.has(line.scene))
  claim score(answers, entry, least) == score(answers, other, least)
}

// Puts the most confident first. It sorts by every field, so nothing is left of the entry's order.
fn rank(answers: Answers, predictions: [Prediction]) -> List<Prediction> {
  predictions.filter(line => answers.scenes.has(line.scene)).sorted().reversed()
}

fn score_ranked(answers: Answers, ranked: [Prediction], least: MinOverlap) -> Score {
  average_precision(levels(ranked, match_items(answers, ranked, least)), answers.item_count())
}

// Predictions of equal confidence make one level, so their order among themselves doesn't count.
fn levels(ranked: [Prediction], matches: [ItemId?]) -> List<Level> {
  var all = List<Level>(), found: Size = 0
  for at, prediction in ranked {
    if matches[at] is not none { found += 1 }
    if ranked.get(at + 1)?.confidence != prediction.confidence {
      all.push(Level { predicted: at + 1, found })
    }
  }

  all
}

// Each item that's found earns the best precision at its level or any lower one. The score is the
// mean over all items, found or not.
fn average_precision(all: [Level], item_count: Int) -> Score {
  require item_count > 0

  var earned = 0, best_precision = 0
  for at, level in reverse all {
    best_precision = max(best_precision, level.found * full_precision / level.predicted)
    found_above = if at == 0 { 0 } else { all[at - 1].found }
    earned += (level.found - found_above) * best_precision
  }

  Millionths.from_ratio(earned, item_count * full_precision, :half_up)
    else panic("a mean of precisions is at most 1")
}
