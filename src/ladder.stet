// Guards the public score, after Blum and Hardt's Ladder. If every entry's exact score were shown,
// a vendor could work out the public answers by nudging boxes. So a score that isn't a clear gain
// is dropped, and one that is gets shown only roughly.
import server/store
import ./scoring { Millionths, Score }

// The least gain that counts as clear.
pub type Step = Millionths where 0.001 <= it <= 1

// A vendor's entries are numbered from 1.
pub type EntryNumber = Int where it >= 1

// The entry that holds a vendor's public score. Its exact score can't be read outside this module.
pub type Standing { pub readonly entry: EntryNumber, exact: Score }
pub Standing is store.Row
pub Standing is Equal

// The score that others see: the exact one, rounded down to a whole number of steps.
pub fn Standing.shown(self, step: Step) -> Score {
  claim result.units % step.units == 0
  claim result <= @exact < result + step

  Millionths.units(@exact.units / step.units * step.units)
}

// Returns a vendor's standing once a new entry has got this score on the public scenes.
pub fn climb(held: Standing?, entry: EntryNumber, score: Score, step: Step) -> Standing {
  claim if held is some(was) and score < was.exact + step {
    result == was
  } else {
    result.entry == entry and result.exact == score
  }

  // The score that's shown never falls, and another entry takes over only if it rises.
  claim if held is some(was) {
    result == was or result.shown(step) >= was.shown(step) + step
  }

  // A vendor is never shown two steps or more below an entry that they've sent.
  claim score < result.shown(step) + step + step

  if held is some(was) and score - was.exact < step {
    was
  } else {
    Standing { entry, exact: score }
  }
}

// For the store's rules. It doesn't call `climb`, so that a slip there can't pass here too.
pub fn may_follow(earlier: Standing?, later: Standing?, step: Step) -> Bool {
  was = earlier else return true
  now = later else return false
  now == was or now.exact >= was.exact + step
}

// For the store's rules too: what an entry with this score has to do to a vendor's standing.
pub spec fn is_outcome(
  earlier: Standing?,
  later: Standing?,
  entry: Int,
  score: Score,
  step: Step,
) -> Bool {
  if earlier is some(was) and score < was.exact + step {
    later == earlier
  } else {
    later is some(now) and now.entry == entry and now.exact == score
  }
}
