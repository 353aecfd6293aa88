// The public leaderboard. It's ordered by the rounded scores, so it shows nothing finer than they
// do.
import json { Json }
import server/http { Anyone, Request }
import server/verbs { Verbs }
import ./places { Finisher, Place }
import ./state { database }

pub fn add_routes(edit router: http.Router<Text>) {
  router.read("GET /contests/:id/leaderboard", show)
}

data Leaderboard is Json { places: List<Place> }

fn show(_: Anyone, request: Request, id: Str) -> Leaderboard {
  database.read(request, state => {
    step = state.contest(id).step
    finishers = state.vendors.all().under(id).values().filter_map(vendor => {
      standing = try vendor.standing
      Finisher { vendor: vendor.name, score: standing.shown(step) }
    })

    Leaderboard { places: places.in_order(finishers) }
  })
}
