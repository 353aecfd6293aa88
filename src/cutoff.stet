// Picks the confidence to run a detector at, given the precision that's wanted of it.
import ./matching { ItemId, Prediction, is_ranked }

pub type Precision = Decimal(3) where 0 < it <= 1

// Returns how many of the ranked predictions are kept. The last of them is at the cutoff: of the
// levels of confidence that reach the precision, the highest that finds the most items.
pub fn kept_count(ranked: [Prediction], matches: [ItemId?], wanted: Precision) -> Size {
  proved require is_ranked(ranked) and matches.size == ranked.size

  var kept = 0, found_by_kept = 0, found = 0
  for at, prediction in ranked {
    if matches[at] is not none { found += 1 }
    ends_level = ranked.get(at + 1)?.confidence != prediction.confidence
    if ends_level and found > found_by_kept and found * 1_000 >= (at + 1) * wanted.units {
      (kept, found_by_kept) = (at + 1, found)
    }
  }

  kept
}
