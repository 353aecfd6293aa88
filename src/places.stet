// Puts vendors in order of their scores.
import json { Json }
import ./scoring { Score }

pub data Finisher { vendor: Text, score: Score }
pub data Place is Json { rank: Int, vendor: Text, score: Score }

// The best come first. Equal scores share a rank, and are listed by name.
pub fn in_order(finishers: [Finisher]) -> List<Place> {
  // Everyone is listed once, with their own score.
  claim is_permutation(finishers_in(result), finishers)
  claim is_in_order(result)

  finishers.sorted_by(it => (-it.score.units, it.vendor[..])).map(it => {
    Place { rank: rank_of(it.score, finishers), vendor: it.vendor, score: it.score }
  })
}

pub spec fn finishers_in(places: [Place]) -> [Finisher] {
  places.map(place => Finisher { vendor: place.vendor, score: place.score })
}

// Nobody is listed below a lower score, and a rank is one more than the number who did better.
pub spec fn is_in_order(places: [Place]) -> Bool {
  (every later in 0..places.size {
    every earlier in 0..later { places[earlier].score >= places[later].score }
  })
    and every place in places {
      place.rank == 1 + places.count(other => other.score > place.score)
    }
}

fn rank_of(score: Score, finishers: [Finisher]) -> Int {
  1 + finishers.count(other => other.score > score)
}

expect in_order([]).is_empty()

test "equal scores share a rank, and the next rank is skipped" {
  finishers = [
    Finisher { vendor: "dee", score: 0 },
    Finisher { vendor: "bo", score: 0.5 },
    Finisher { vendor: "cy", score: 0.500001 },
    Finisher { vendor: "ann", score: 0.5 },
  ]

  expect in_order(finishers).map(it => "{it.rank} {it.vendor}").join(", ")
    == "1 cy, 2 ann, 2 bo, 4 dee"
}
