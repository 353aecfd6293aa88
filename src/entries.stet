// The routes by which a vendor sends entries, sees their own and chooses one. Each finds its rows
// by the caller's id, so no request can name another vendor's.
import error
import json { Json }
import server/http { Created, Reply, Request, Response, SignedIn }
import server/saved_state { Tx }
import server/verbs { Verbs }
import ./contest { Entry, Vendor }
import ./ladder { EntryNumber }
import ./matching { Prediction }
import ./scored { Scored }
import ./scoring { Score }
import ./state { State, database }
import ./uploads

const max_entries = 100

pub fn add_routes(edit router: http.Router<Text>) {
  router.read("GET /contests/:id/entries", list)
  router.write("PUT /contests/:id/choice", choose)
  router.with(uploads.route_options, group => group.write("POST /contests/:id/entries", submit))
}

fn find_vendor(state: State, id: Str, user_id: Str) -> Vendor {
  _ = state.contest(id)
  state.vendors.get((id, user_id))
    else fail error.forbidden("the organizer hasn't admitted you", code: "not_a_vendor")
}

data Receipt is Json { number: Int, moved_public_score: Bool, public_score: Score }

fn submit(caller: SignedIn<Text>, request: Request, id: Str, file: http.Body) -> Response {
  scored = read_and_score(request, id, caller.id, file.bytes)
  database.write(
    request,
    caller,
    (state, tx) => Created(add_entry(edit state, tx, id, scored)).respond(),
  )
}

// This is too slow to be part of the change, but what it reads is fixed once a contest has opened.
// It lets a closed contest through, so that a retry of an entry that was in time gets its receipt.
fn read_and_score(request: Request, id: Str, user_id: Str, file: [u8]) -> Scored {
  state = database.state()
  _ = find_vendor(state, id, user_id)
  (contest, catalog) = (state.contest(id), state.catalog(id))
  if contest.phase != :closed { contest.check_phase(:open) }
  answers = state.public_answers.get(id) else panic("a contest opens only with answers")

  request.compute(() => {
    Scored(answers, Frozen.of(uploads.read_entry(file, catalog)), contest.min_overlap)
  })
}

fn add_entry(edit state: State, tx: Tx, id: Str, scored: Scored) -> Receipt {
  contest = state.contest(id)
  contest.check_phase(:open)
  var vendor = find_vendor(state, id, tx.user_id)
  number = state.entries.count_under((id, tx.user_id)) + 1
  if number > max_entries {
    fail error.conflict("a vendor has at most {max_entries} entries", code: "too_many_entries")
  }

  answers = state.public_answers.get(id) else panic("a contest opens only with answers")
  score = scored.against(answers, contest.min_overlap)
    else panic("an open contest's answers and terms are fixed")
  standing = ladder.climb(vendor.standing, number, score, contest.step)
  vendor.standing = standing
  state.vendors.put((id, tx.user_id), vendor)

  key = (Text(id), tx.user_id, number)
  state.entries.insert(key, Entry { received_at: tx.now, box_count: scored.predictions.size })
  state.predictions.insert(key, scored.predictions)
  Receipt {
    number,
    moved_public_score: standing.entry == number,
    public_score: standing.shown(contest.step),
  }
}

data EntryLine is Json { number: Int, received_at: Moment, box_count: Int }
data OwnEntries { public_score: Score?, entry_to_rank: Int?, entries: List<EntryLine> }
OwnEntries is Json { writes_null = true }

fn list(caller: SignedIn<Text>, request: Request, id: Str) -> OwnEntries {
  database.read(request, state => {
    (vendor, step) = (find_vendor(state, id, caller.id), state.contest(id).step)
    rows = state.entries.all().under((id, caller.id)).to_list()
    OwnEntries {
      public_score: vendor.standing.map(standing => standing.shown(step)),
      entry_to_rank: vendor.entry_to_rank(),
      entries: rows.map((((_, _, number), entry)) => {
        EntryLine { number, received_at: entry.received_at, box_count: entry.box_count }
      }),
    }
  })
}

data Choice is Json { entry: EntryNumber }

fn choose(caller: SignedIn<Text>, request: Request, id: Str, choice: Choice) -> Response {
  database.write(request, caller, (state, tx) => {
    var vendor = find_vendor(state, id, tx.user_id)
    state.contest(id).check_phase(:open)
    if not state.entries.has((id, tx.user_id, choice.entry)) {
      fail error.bad_request("you have no entry with that number", code: "no_entry")
    }

    vendor.chosen = choice.entry
    state.vendors.put((id, tx.user_id), vendor)
    http.empty(204)
  })
}
