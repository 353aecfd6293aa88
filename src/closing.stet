// Closes a contest, and ranks each vendor's chosen entry on the private scenes. Nothing is scored
// on those any earlier, so not even the time that a reply takes can depend on their answers.
import cores
import error
import json { Json }
import tasks
import server/http { Anyone, Request, Response, Staff }
import server/jobs
import server/saved_state { Tx }
import server/store
import server/verbs { Verbs }
import ./places { Finisher, Place }
import ./scoring { Score }
import ./state { State, database }

// A vendor whose entry is waiting for its final score.
data Finalist { contest_id: Text, vendor_id: Text, entry: Int }
Finalist is Json { is_saved = true }

data Finalists {}

Finalists is jobs.Queue {
  name = "finalists"
  Value = Finalist
}

// The ranking waits for every finalist, so none is ever given up. Each takes a lot of memory.
const queue_options = jobs.Options {
  give_up: :not_ever,
  max_concurrent: 2,
  try_timeout: 10m,
  limits: tasks.Limits { cpu: :total(5m) },
}

pub fn add_routes(edit router: http.Router<Text>) {
  router.write("POST /contests/:id/close", close)
  router.read("GET /contests/:id/ranking", show_ranking)
  router.background(() => Finalists {}.run(database, :exact, score_finalist, save, queue_options))
}

fn close(organizer: Staff<Text>, request: Request, id: Str) -> Response {
  database.write(request, organizer, (state, tx) => {
    var contest = state.contest(id)
    contest.check_phase(:open)
    contest.phase = :closed
    state.contests.put(id, contest)

    for ((_, vendor_id), vendor) in state.vendors.all().under(id).to_list() {
      entry = vendor.entry_to_rank() else continue
      Finalists {}.add(edit tx, id, Finalist { contest_id: id, vendor_id, entry })
    }

    http.empty(202)
  })
}

pub fn score_finalist(job: jobs.Job<Finalist>) -> Score {
  Finalist { contest_id, vendor_id, entry } = job.value
  state = database.state()
  least = state.contest(contest_id).min_overlap
  answers = state.unsealed_answers(contest_id) else panic("a finalist's contest has closed")
  predictions = store.read_state(
    state,
    saved => saved.predictions.get((contest_id, vendor_id, entry)),
  ) else panic("an entry is never removed")

  cores.compute(() => scoring.score(answers, predictions, least))
    else fail error.unavailable("the scoring was interrupted")
}

fn save(edit state: State, edit _tx: Tx, finalist: Finalist, score: Score) {
  state.contest(finalist.contest_id).check_phase(:closed)
  state.final_scores.insert((finalist.contest_id, finalist.vendor_id), score)
}

data Ranking is Json { places: List<Place> }

// It's shown whole or not at all, so nobody sees a winner who's then overtaken.
fn show_ranking(_: Anyone, request: Request, id: Str) -> Ranking {
  database.read(request, state => {
    state.contest(id).check_phase(:closed)
    var finishers = List<Finisher>()
    for (key, vendor) in state.vendors.all().under(id).to_list() {
      if vendor.entry_to_rank() is none { continue }
      score = state.final_scores.get(key)
        else fail error.conflict("the chosen entries are still being scored", code: "scoring")
      finishers.push(Finisher { vendor: vendor.name, score })
    }

    Ranking { places: places.in_order(finishers) }
  })
}
