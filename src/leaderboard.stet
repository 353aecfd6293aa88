// The public leaderboard. It's ordered by the rounded scores, so it shows nothing finer than they
// do.
import json { Json }
import server/http { Anyone, Request }
import server/verbs { Verbs }
import ./places { Finisher, Place }
import ./state { State, database, vendors_in }

pub fn add_routes(edit router: http.Router<Text>) {
  router.read("GET /contests/:id/leaderboard", show)
}

pub data Leaderboard is Json { places: List<Place> }

fn show(_: Anyone, request: Request, id: Str) -> Leaderboard {
  database.read(request, state => leaderboard(state, id))
}

pub fn leaderboard(state: State, id: Str) -> Leaderboard {
  // Every vendor who has a public score is listed once, with that score rounded, and nobody else
  // is.
  claim if succeeds {
    state.contests.row(id) is some(contest)
      and places.is_in_order(result.places)
      and is_permutation(
        places.finishers_in(result.places),
        vendors_in(state.vendors, id).filter_map(((_, vendor)) => {
          vendor.standing.map(it => Finisher { vendor: vendor.name, score: it.shown(contest.step) })
        }),
      )
  }

  step = state.contest(id).step
  finishers = vendors_in(state.vendors, id).filter_map(((_, vendor)) => {
    standing = try vendor.standing
    Finisher { vendor: vendor.name, score: standing.shown(step) }
  })

  Leaderboard { places: places.in_order(finishers) }
}
