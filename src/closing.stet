// Closes a contest, and ranks each vendor's chosen entry on the private scenes. Nothing is scored
// on those any earlier, so that the time that an entry takes doesn't give away their answers.
import cores
import error
import json { Json }
import tasks
import server/http { Anyone, Request, Response, Staff }
import server/jobs
import server/saved_state { Tx }
import server/store
import server/verbs { Verbs }
import ./places { Finisher, Place }
import ./scored { Scored }
import ./state { State, database, vendors_in }

// A vendor whose entry is waiting for its final score.
data Finalist { contest_id: Text, vendor_id: Text, entry: Int }
Finalist is Json { is_saved = true }

data Finalists {}

Finalists is jobs.Queue {
  name = "finalists"
  Value = Finalist
}

// The ranking waits for every finalist, so none is ever given up. Each takes a lot of memory.
const queue_options = jobs.Options {
  give_up: :not_ever,
  max_concurrent: 2,
  try_timeout: 10m,
  limits: tasks.Limits { cpu: :total(5m) },
}

pub fn add_routes(edit router: http.Router<Text>) {
  router.write("POST /contests/:id/close", close)
  router.read("GET /contests/:id/ranking", show_ranking)
  router.background(() => Finalists {}.run(database, :exact, score_finalist, save, queue_options))
}

fn close(organizer: Staff<Text>, request: Request, id: Str) -> Response {
  database.write(request, organizer, (state, tx) => {
    var contest = state.contest(id)
    contest.check_phase(:open)
    contest.phase = :closed
    state.contests.put(id, contest)

    for ((_, vendor_id), vendor) in vendors_in(state.vendors, id) {
      entry = vendor.entry_to_rank() else continue
      Finalists {}.add(edit tx, id, Finalist { contest_id: id, vendor_id, entry })
    }

    http.empty(202)
  })
}

pub fn score_finalist(job: jobs.Job<Finalist>) -> Scored {
  Finalist { contest_id, vendor_id, entry } = job.value
  state = database.state()
  least = state.contest(contest_id).min_overlap
  answers = state.unsealed_answers(contest_id) else panic("a finalist's contest has closed")
  predictions = store.read_state(
    state,
    saved => saved.predictions.get((contest_id, vendor_id, entry)),
  ) else panic("an entry is never removed")

  cores.compute(() => Scored(answers, predictions, least))
    else fail error.unavailable("the scoring was interrupted")
}

// Nothing that the job read can have changed, but a proof can't see from one moment to another. So
// this compares it with what's stored, which is far quicker than scoring it.
pub fn save(edit state: State, edit _tx: Tx, finalist: Finalist, scored: Scored) {
  Finalist { contest_id, vendor_id, entry } = finalist
  is_chosen = state.vendors.get((contest_id, vendor_id))?.entry_to_rank() == entry
    and state.predictions.get((contest_id, vendor_id, entry)) == scored.predictions
  if not is_chosen { panic("a closed contest's choices and entries are fixed") }

  answers = state.unsealed_answers(contest_id) else panic("a finalist's contest has closed")
  score = scored.against(answers, state.contest(contest_id).min_overlap)
    else panic("a closed contest's answers and terms are fixed")
  state.final_scores.insert((contest_id, vendor_id), score)
}

pub data Ranking is Json { places: List<Place> }

fn show_ranking(_: Anyone, request: Request, id: Str) -> Ranking {
  database.read(request, state => ranking(state, id))
}

// It's shown whole or not at all, so nobody sees a winner who's then overtaken.
pub fn ranking(state: State, id: Str) -> Ranking {
  claim if succeeds {
    state.contests.row(id)?.phase == :closed and places.is_in_order(result.places)
  }

  // Every vendor who has entered is listed once, with their own final score, and nobody else is.
  spec entrants =
    vendors_in(state.vendors, id).filter(((_, vendor)) => vendor.entry_to_rank() is not none)
  claim if succeeds {
    (every (key, _) in entrants { state.final_scores.row(key) is not none })
      and is_permutation(
        places.finishers_in(result.places),
        entrants.map(((key, vendor)) => Finisher {
          vendor: vendor.name,
          score: state.final_scores.row(key) else 0,
        }),
      )
  }

  state.contest(id).check_phase(:closed)
  rows = vendors_in(state.vendors, id).filter(((_, vendor)) => vendor.entry_to_rank() is not none)
  finishers = rows.map(((key, vendor)) => {
    score = state.final_scores.get(key)
      else fail error.conflict("the chosen entries are still being scored", code: "scoring")
    Finisher { vendor: vendor.name, score }
  })

  Ranking { places: places.in_order(finishers) }
}

// Fails with 409 until the contest has closed and every finalist has a score. It works out the
// ranking just for its refusals, so that the two can't disagree.
pub fn check_ranking_is_shown(state: State, id: Str) {
  claim succeeds == (ranking(state, id) returns _)

  _ = ranking(state, id)
}
