// Picks the confidence to run a detector at, given the precision that's wanted of it.
import ./matching { ItemId, Prediction, is_ranked }

pub type Precision = Decimal(3) where 0 < it <= 1

// Returns how many of the ranked predictions are kept. The last of them is at the cutoff: of the
// levels of confidence that reach the precision, the highest that finds the most items.
pub fn kept_count(ranked: [Prediction], matches: [ItemId?], wanted: Precision) -> Size {
  proved require is_ranked(ranked) and matches.size == ranked.size
  claim result <= ranked.size

  // What's kept reaches the precision, and is all that's at or above the cutoff.
  claim reaches(matches[..result], wanted)
  claim if result > 0 {
    every i in 0..ranked.size {
      (i < result) == (ranked[i].confidence >= ranked[result - 1].confidence)
    }
  }

  // No level that reaches the precision finds more, and no higher one finds as many.
  claim every end in 1..=ranked.size {
    if is_level(ranked, end) and reaches(matches[..end], wanted) {
      found_in(matches[..end]) <= found_in(matches[..result])
        and (end >= result or found_in(matches[..end]) < found_in(matches[..result]))
    }
  }

  var kept = 0, found_by_kept = 0, found = 0
  for at, prediction in ranked {
    invariant 0 <= kept <= at and (kept == 0 or is_level(ranked, kept))
    invariant found == found_in(matches[..at]) and found_by_kept == found_in(matches[..kept])

    if matches[at] is not none { found += 1 }
    ends_level = ranked.get(at + 1)?.confidence != prediction.confidence
    if ends_level and found > found_by_kept and found * 1_000 >= (at + 1) * wanted.units {
      (kept, found_by_kept) = (at + 1, found)
    }
  }

  kept
}

// Whether the predictions before `end` stop at the end of a level of confidence.
spec fn is_level(ranked: [Prediction], end: Int) -> Bool {
  ranked.get(end)?.confidence != ranked.get(end - 1)?.confidence
}

pub spec fn found_in(matches: [ItemId?]) -> Int { matches.count(item => item is not none) }

spec fn reaches(matches: [ItemId?], wanted: Precision) -> Bool {
  found_in(matches) * 1_000 >= matches.size * wanted.units
}
