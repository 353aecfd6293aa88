// The routes by which a vendor sends entries, sees their own and chooses one. Each finds its rows
// by the caller's id, so no request can name another vendor's.
import error
import json { Json }
import server/http { Request, Response, SignedIn }
import server/saved_state { Tx }
import server/verbs { Verbs }
import ./boxes { MinOverlap }
import ./catalog { Catalog }
import ./contest { Entry, Vendor }
import ./ladder { EntryNumber }
import ./matching { Answers }
import ./missing { MissingLabels }
import ./receipts { Outcome }
import ./scored { Scored }
import ./scoring { Score }
import ./state { State, database }
import ./turns
import ./uploads

const max_entries = 100

pub fn add_routes(edit router: http.Router<Text>) {
  router.read("GET /contests/:id/entries", list)
  router.write("PUT /contests/:id/choice", choose)
  router.with(turns.upload_options, group => group.write("POST /contests/:id/entries", submit))
}

fn find_vendor(state: State, id: Str, user_id: Str) -> Vendor {
  _ = state.contest(id)
  state.vendors.get((id, user_id))
    else fail error.forbidden("the organizer hasn't admitted you", code: "not_a_vendor")
}

// Fails with 404 if there's no such contest, and with 403 if it hasn't admitted this account.
pub fn check_is_admitted(state: State, id: Str, user_id: Str) {
  _ = find_vendor(state, id, user_id)
}

// All that an entry's file is read and scored by.
pub data PublicTest { catalog: Frozen<Catalog>, answers: Frozen<Answers>, least: MinOverlap }

fn submit(caller: SignedIn<Text>, request: Request, id: Str, file: http.Body) -> Response {
  // This is too slow to be part of the change, but what it reads is fixed once a contest has
  // opened.
  given = public_test(database.state(), id, caller.id)
  turns.compute_and_save(
    request,
    file.bytes.size,
    () => read_and_score(given, file.bytes),
    ((scored, warning)) => {
      kept = database.write(request, caller, (state, tx) => {
        outcome = add_entry(edit state, tx, id, scored)
        receipts.to_store(outcome, warning.count)
      })

      receipts.to_send(kept, warning.names)
    },
  )
}

// It lets a closed contest through, so that a retry of an entry that was in time gets its receipt.
pub fn public_test(state: State, id: Str, user_id: Str) -> PublicTest {
  check_is_admitted(state, id, user_id)
  (contest, catalog) = (state.contest(id), state.catalog(id))
  if contest.phase != :closed { contest.check_phase(:open) }
  answers = state.public_answers.get(id) else panic("a contest opens only with answers")
  PublicTest { catalog, answers, least: contest.min_overlap }
}

fn read_and_score(given: PublicTest, file: [u8]) -> (Scored, MissingLabels) {
  // The boxes that are scored are all of the file's, duplicates included.
  claim if succeeds {
    result.0.predictions.value == uploads.read_entry(file, given.catalog)
  }

  // The warning is about those same boxes and the public answers, and never refuses a file.
  claim if uploads.read_entry(file, given.catalog) returns _ { succeeds }
  claim if succeeds {
    result.1 == MissingLabels(given.catalog.labels, given.answers, result.0.predictions)
  }

  predictions = Frozen.of(uploads.read_entry(file, given.catalog))

  // Only public items count, or a receipt would show which labels the private scenes have.
  warning = MissingLabels(given.catalog.labels, given.answers, predictions)
  (Scored(given.answers, predictions, given.least), warning)
}

pub fn add_entry(edit state: State, tx: Tx, id: Str, scored: Scored) -> Outcome {
  // The boxes are saved under the receipt's number, and a choice that's been made stays as it is.
  claim if succeeds {
    state.predictions.row((id, tx.user_id, result.number)) == scored.predictions
      and state.vendors.row((id, tx.user_id))?.chosen
        == (old state).vendors.row((id, tx.user_id))?.chosen
  }

  // The receipt shows the vendor's public score, rounded, and never this entry's exact one.
  claim if succeeds {
    state.vendors.row((id, tx.user_id))?.standing is some(held)
      and state.contests.row(id) is some(terms)
      and result.public_score == held.shown(terms.step)
      and result.moved_public_score == (held.entry == result.number)
  }

  contest = state.contest(id)
  contest.check_phase(:open)
  var vendor = find_vendor(state, id, tx.user_id)
  number = state.entries.count_under((id, tx.user_id)) + 1
  if number > max_entries {
    fail error.conflict("a vendor has at most {max_entries} entries", code: "too_many_entries")
  }

  answers = state.public_answers.get(id) else panic("a contest opens only with answers")
  score = scored.against(answers, contest.min_overlap)
    else panic("an open contest's answers and terms are fixed")
  standing = ladder.climb(vendor.standing, number, score, contest.step)
  vendor.standing = standing
  state.vendors.put((id, tx.user_id), vendor)

  key = (Text(id), tx.user_id, number)
  state.entries.insert(key, Entry { received_at: tx.now, box_count: scored.predictions.size })
  state.predictions.insert(key, scored.predictions)
  Outcome {
    number,
    moved_public_score: standing.entry == number,
    public_score: standing.shown(contest.step),
  }
}

pub data EntryLine is Json { number: Int, received_at: Moment, box_count: Int }
pub data OwnEntries { public_score: Score?, entry_to_rank: Int?, entries: List<EntryLine> }
OwnEntries is Json { writes_null = true }

fn list(caller: SignedIn<Text>, request: Request, id: Str) -> OwnEntries {
  database.read(request, state => own_entries(state, id, caller.id))
}

pub fn own_entries(state: State, id: Str, user_id: Str) -> OwnEntries {
  // Each line is an entry of the caller's own, and none of theirs is left out.
  claim if succeeds {
    every line in result.entries {
      state.entries.row((id, user_id, line.number)) is some(own)
        and (line.received_at, line.box_count) == (own.received_at, own.box_count)
    }
  }

  claim if succeeds {
    every number: Int {
      if state.entries.row((id, user_id, number)) is not none {
        any line in result.entries { line.number == number }
      }
    }
  }

  // So are the choice and the score, which is no finer than the leaderboard's.
  claim if succeeds {
    state.vendors.row((id, user_id)) is some(own)
      and state.contests.row(id) is some(contest)
      and result.entry_to_rank == own.entry_to_rank()
      and result.public_score == own.standing.map(it => it.shown(contest.step))
  }

  (vendor, step) = (find_vendor(state, id, user_id), state.contest(id).step)
  rows = state.entries.all().under((id, user_id)).to_list()
  OwnEntries {
    public_score: vendor.standing.map(standing => standing.shown(step)),
    entry_to_rank: vendor.entry_to_rank(),
    entries: rows.map((((_, _, number), entry)) => {
      EntryLine { number, received_at: entry.received_at, box_count: entry.box_count }
    }),
  }
}

data Choice is Json { entry: EntryNumber }

fn choose(caller: SignedIn<Text>, request: Request, id: Str, choice: Choice) -> Response {
  database.write(request, caller, (state, tx) => {
    set_choice(edit state, id, tx.user_id, choice.entry)
    http.empty(204)
  })
}

pub fn set_choice(edit state: State, id: Str, user_id: Str, entry: EntryNumber) {
  // A vendor can choose any entry of theirs while the contest is open, and that one is saved.
  claim succeeds
    == ((old state).contests.row(id)?.phase == :open
      and (old state).vendors.row((id, user_id)) is not none
      and (old state).entries.row((id, user_id, entry)) is not none)
  claim if succeeds { state.vendors.row((id, user_id))?.chosen == entry }

  var vendor = find_vendor(state, id, user_id)
  state.contest(id).check_phase(:open)
  if not state.entries.has((id, user_id, entry)) {
    fail error.bad_request("you have no entry with that number", code: "no_entry")
  }

  vendor.chosen = entry
  state.vendors.put((id, user_id), vendor)
}
