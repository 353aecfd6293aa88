// The stored data, and the rules that every change to it follows. This is the only module that can
// reach the private answers, so keep handlers out of it.
import error
import server/saved_state { Tx }
import server/store
import ./catalog { Catalog }
import ./contest { Contest, Entry, Phase, Vendor }
import ./halves { Halves }
import ./ladder
import ./matching { Answers, Prediction }
import ./scored { is_score_of }
import ./scoring { Score }

pub const organizer_role = 1

// A contest's id, and the id of the vendor's account.
pub type VendorKey = (Text, Text)

// The same, and the entry's number.
pub type EntryKey = (Text, Text, Int)

pub type State {
  // These are keyed by the contest's id.
  pub contests: store.Table<Text, Contest> = store.Table(),
  pub catalogs: store.Table<Text, Frozen<Catalog>> = store.Table(),
  pub readonly public_answers: store.Table<Text, Frozen<Answers>> = store.Table(),
  private_answers: store.Table<Text, Frozen<Answers>> = store.Table(),

  pub vendors: store.Table<VendorKey, Vendor> = store.Table(),
  pub entries: store.Table<EntryKey, Entry> = store.Table(),

  // These are large, and are only read again after closing.
  pub predictions: store.Table<EntryKey, Frozen<List<Prediction>>, store.OnDisk> = store.Table(),

  pub final_scores: store.Table<VendorKey, Score> = store.Table(),
}

pub State is store.Tables

pub const database = saved_state.Database<State>.new()

// These two fail with 404 if there's no such contest.
pub fn State.contest(self, id: Str) -> Contest { error.found(@contests.get(id)) }
pub fn State.catalog(self, id: Str) -> Frozen<Catalog> { error.found(@catalogs.get(id)) }

pub fn vendors_in(vendors: store.Table<VendorKey, Vendor>, id: Str) -> List<(VendorKey, Vendor)> {
  // It has each of this contest's vendors once, and no others.
  claim every (key, vendor) in result { key.0 == id and vendors.row(key) == vendor }
  claim every key: VendorKey {
    if key.0 == id and vendors.row(key) is not none { result.map(row => row.0).count_of(key) == 1 }
  }

  vendors.all().under(id).to_list()
}

fn State.is_in_phase(self, id: Str, phase: Phase) -> Bool { @contests.get(id)?.phase == phase }

fn State.may_enter(self, id: Str, vendor_id: Str, user_id: Str) -> Bool {
  vendor_id == user_id and @vendors.has((id, user_id)) and @is_in_phase(id, :open)
}

pub fn State.set_answers(edit self, id: Str, answers: Halves) {
  if @catalog(id).public_scenes != answers.public_scenes { panic("a catalog never changes") }
  @public_answers.put(id, answers.public)
  @private_answers.put(id, answers.private)
}

pub spec fn State.has_answers(self, id: Str, answers: Halves) -> Bool {
  @public_answers.row(id) == answers.public and @private_answers.row(id) == answers.private
}

// Whether these answers have none but the contest's public scenes, or none but its private ones.
fn State.is_one_half(self, id: Str, answers: Frozen<Answers>?, is_public: Bool) -> Bool {
  half = answers else return true
  catalog = @catalogs.get(id) else return false
  every scene, _ in half.scenes { catalog.public_scenes.has(scene) == is_public }
}

pub fn State.unsealed_answers(self, id: Str) -> Frozen<Answers>? {
  // The private answers can't be read until their contest has closed.
  claim if result is not none { @contests.row(id)?.phase == :closed }

  if @is_in_phase(id, :closed) { @private_answers.get(id) } else { none }
}

pub spec fn State.differs_only_in_private_answers(self, other: State) -> Bool {
  // A table on disk is compared by its rows, and not by where they're kept.
  identical(self, State { ..other, private_answers: @private_answers, predictions: @predictions })
    and every key: EntryKey { @predictions.row(key) == other.predictions.row(key) }
}

pub State is saved_state.Stored {
  keeps_members = true
  keeps_jobs = true

  // This runs after every change, whichever route or job made it. If a rule is broken, nothing is
  // saved. One that's followed by `proved require` is also proved never to be broken.
  fn rules(before: State, after: State, edit tx: Tx) {
    // A new table won't compile until it's listed here. Give it a rule.
    State {
      contests,
      catalogs,
      public_answers,
      private_answers,
      vendors,
      entries,
      predictions,
      final_scores,
    } = after

    is_organizer = tx.role >= organizer_role

    run_by_organizer = contests.all_changes(before.contests, (_, _, _) => is_organizer)
      and catalogs.all_changes(before.catalogs, (_, _, _) => is_organizer)
      and public_answers.all_changes(before.public_answers, (_, _, _) => is_organizer)
      and private_answers.all_changes(before.private_answers, (_, _, _) => is_organizer)
    tx.guard_rule("only an organizer sets up or runs a contest", run_by_organizer)

    terms_are_fixed = contests.all_changes(before.contests, (_, was, now) => is_next_step(was, now))
      and catalogs.all_old_rows(before.catalogs, _ => false)
    kept_terms = tx.keeps_rule("a contest keeps its terms, and never goes back", terms_are_fixed)
    proved require kept_terms

    answers_are_fixed = public_answers.all_changes(
      before.public_answers,
      (id, _, _) => before.is_in_phase(id, :draft),
    )
      and private_answers.all_changes(
        before.private_answers,
        (id, _, _) => before.is_in_phase(id, :draft),
      )
    kept_answers = tx.keeps_rule("answers change only in a draft", answers_are_fixed)
    proved require kept_answers

    halves_are_apart = public_answers.all_changes(
      before.public_answers,
      (id, _, now) => before.is_one_half(id, now, is_public: true),
    )
      and private_answers.all_changes(
        before.private_answers,
        (id, _, now) => before.is_one_half(id, now, is_public: false),
      )
    kept_apart = tx.keeps_rule("public and private answers are never mixed", halves_are_apart)
    proved require kept_apart

    admitted_by_organizer = vendors.all_changes(before.vendors, ((id, _), was, _) => {
      was is not none or (is_organizer and not before.is_in_phase(id, :closed))
    })

    tx.guard_rule("only an organizer admits a vendor, and before closing", admitted_by_organizer)

    only_own_in_time = vendors.all_changes(before.vendors, ((id, vendor), was, _) => {
      was is none or before.may_enter(id, vendor, tx.user_id)
    })
      and entries.all_changes(before.entries, ((id, vendor, _), was, _) => {
        was is none and before.may_enter(id, vendor, tx.user_id)
      })
      and predictions.all_changes(before.predictions, ((id, vendor, _), was, _) => {
        was is none and before.may_enter(id, vendor, tx.user_id)
      })

    kept_own = tx.keeps_rule(
      "a vendor acts only for themselves, while it's open, and never edits an entry",
      only_own_in_time,
    )
    proved require kept_own

    moves_clearly = vendors.all_changes(before.vendors, ((id, _), was, now) => {
      before.contests.get(id) is some(contest)
        and ladder.may_follow(was?.standing, now?.standing, contest.step)
    })

    kept_ladder = tx.keeps_rule("a public score moves only on a clear gain", moves_clearly)
    proved require kept_ladder

    saved_together = entries.all_changes(before.entries, (key, _, _) => predictions.has(key))
      and predictions.all_changes(before.predictions, (key, _, _) => entries.has(key))
    kept_together = tx.keeps_rule("an entry is saved with its boxes", saved_together)
    proved require kept_together

    taken_by_new_entry = vendors.all_changes(before.vendors, ((id, vendor), was, now) => {
      now?.standing == was?.standing
        or (now?.standing is some(standing)
          and entries.has((id, vendor, standing.entry))
          and not before.entries.has((id, vendor, standing.entry)))
    })

    kept_holder = tx.keeps_rule(
      "a public score moves only to an entry that has just been sent",
      taken_by_new_entry,
    )
    proved require kept_holder

    name_is_fixed =
      vendors.all_changes(before.vendors, (_, was, now) => was is none or now?.name == was?.name)
    kept_name = tx.keeps_rule("a vendor keeps their name", name_is_fixed)
    proved require kept_name

    choice_exists = vendors.all_changes(before.vendors, ((id, vendor), was, now) => {
      now?.chosen == was?.chosen
        or (now?.chosen is some(entry) and entries.has((id, vendor, entry)))
    })

    kept_choice = tx.keeps_rule("a vendor chooses among their own entries", choice_exists)
    proved require kept_choice

    scored_once = final_scores.all_changes(before.final_scores, ((id, _), was, _) => {
      was is none and before.is_in_phase(id, :closed)
    })

    kept_final = tx.keeps_rule("a final score is saved once, after closing", scored_once)
    proved require kept_final

    has_entered = final_scores.all_changes(before.final_scores, (key, _, _) => {
      vendors.get(key)?.entry_to_rank() is not none
    })

    kept_finalists = tx.keeps_rule("only a vendor who has entered gets a final score", has_entered)
    proved require kept_finalists

    // Scoring is too slow to repeat in a change, so these are proved but never run.
    if not tx.skips_proof {
      proved require every key: EntryKey { is_scored_in_public(before, after, key) }
      proved require every key: VendorKey {
        after.final_scores.row(key) == before.final_scores.row(key) or after.is_ranked_fairly(key)
      }
    }
  }
}

// A new entry moves its vendor's public score, or leaves it, as its own boxes' score on its
// contest's public answers says.
spec fn is_scored_in_public(before: State, after: State, key: EntryKey) -> Bool {
  if before.entries.row(key) is not none or after.entries.row(key) is none { return true }
  (id, vendor_id, number) = key
  contest = after.contests.row(id) else return false
  answers = after.public_answers.row(id) else return false
  boxes = after.predictions.row(key) else return false
  earlier = before.vendors.row((id, vendor_id))?.standing
  later = after.vendors.row((id, vendor_id))?.standing
  if scoring.score(answers, boxes, contest.min_overlap) returns score {
    ladder.is_outcome(earlier, later, number, score, contest.step)
  }
}

// A vendor's final score is that of the entry that they chose, or else of the one with their public
// score, on their contest's private answers and at its own overlap.
spec fn State.is_ranked_fairly(self, key: VendorKey) -> Bool {
  (id, vendor_id) = key
  score = @final_scores.row(key) else return false
  contest = @contests.row(id) else return false
  answers = @private_answers.row(id) else return false
  vendor = @vendors.row(key) else return false
  entry = (vendor.chosen else vendor.standing?.entry) else return false
  boxes = @predictions.row((id, vendor_id, entry)) else return false
  is_score_of(score, answers, boxes, contest.min_overlap)
}

fn is_next_step(was: Contest?, now: Contest?) -> Bool {
  later = now else return false
  earlier = was else return later.phase == :draft
  later == Contest { ..earlier, phase: later.phase }
    and (earlier.phase, later.phase) is (:draft, :draft | :open)
      | (:open, :open | :closed)
      | (:closed, :closed)
}
