// These tests break each rule in `State.rules` on purpose. The routes never do, so nothing else
// would notice if a rule were weakened or removed.
import ./boxes { Rect }

// Returns whether the rules let this user make the edit. Olga is the organizer.
fn is_allowed(before: State, user_id: Str, make_edit: fn(edit State)) -> Bool {
  role = if user_id == "olga" { organizer_role } else { 0 }
  var after = copy before, tx = saved_state.fake_tx(user_id, Moment.epoch(), role)
  make_edit(edit after)
  saved_state.run_rules(before, after, edit tx)
  tx.broken_rule is none
}

// A State with one contest, whose id is "c", and in which Ann is a vendor.
pub fn state_in(phase: Phase) -> State {
  var state = State {}
  state.contests.insert("c", Contest { title: "Bins", min_overlap: 0.5, step: 0.01, phase })
  state.catalogs.insert("c", Frozen.of(Catalog(["a"], ["b"], ["milk"])))
  state.vendors.insert(("c", "ann"), Vendor { name: "ann" })
  state
}

fn some_answers() -> Frozen<Answers> { Frozen.of(Answers { scenes: Map() }) }

fn set_phase(edit state: State, phase: Phase) {
  _ = state.contests.update("c", contest => { contest.phase = phase })
}

test "only an organizer sets up or runs a contest" {
  (user, draft) = (each("olga", "ann"), state_in(:draft))
  allowed = user == "olga"
  expect is_allowed(draft, user, state => state.contests.insert("d", draft.contest("c"))) == allowed
  expect is_allowed(draft, user, state => state.catalogs.insert("d", draft.catalog("c"))) == allowed
  expect is_allowed(draft, user, state => state.public_answers.put("c", some_answers())) == allowed
  expect is_allowed(draft, user, state => state.private_answers.put("c", some_answers())) == allowed
  expect is_allowed(draft, user, state => set_phase(edit state, :open)) == allowed
}

test "a contest goes forward one phase at a time" {
  (from, to) = (each(Phase.all), each(Phase.all))
  expect is_allowed(state_in(from), "olga", state => set_phase(edit state, to))
    == (0 <= Int(to) - Int(from) <= 1)
}

test "a contest keeps its terms" {
  before = state_in(each(Phase.all))
  eased = Contest { ..before.contest("c"), min_overlap: 0.1 }
  swapped = Frozen.of(Catalog(["b"], ["a"], ["milk"]))
  expect not is_allowed(before, "olga", state => state.contests.put("c", eased))
  expect not is_allowed(before, "olga", state => state.contests.remove("c"))
  expect not is_allowed(before, "olga", state => state.catalogs.put("c", swapped))
}

test "answers change only in a draft" {
  before = state_in(each(:open, :closed))
  expect not is_allowed(before, "olga", state => state.public_answers.put("c", some_answers()))
  expect not is_allowed(before, "olga", state => state.private_answers.put("c", some_answers()))
}

test "public and private answers are never mixed" {
  // Scene 0 is the public one.
  scenes: List<u16> = each([0], [1], [0, 1])
  half = Frozen.of(Answers { scenes: Map.of(scenes, scene => (scene, List<matching.Item>())) })
  draft = state_in(:draft)
  expect is_allowed(draft, "olga", state => state.public_answers.put("c", half)) == (scenes == [0])
  expect is_allowed(draft, "olga", state => state.private_answers.put("c", half)) == (scenes == [1])
}

test "only an organizer admits a vendor, and before closing" {
  (user, phase) = (each("olga", "bo"), each(Phase.all))
  bo = Vendor { name: "bo" }
  expect is_allowed(state_in(phase), user, state => state.vendors.insert(("c", "bo"), bo))
    == (user == "olga" and phase != :closed)
}

fn set_standing(edit state: State, take standing: ladder.Standing?) {
  state.vendors.put(("c", "ann"), Vendor { name: "ann", standing })
}

fn standing_at(score: Score, entry: Int) -> ladder.Standing {
  ladder.climb(none, entry, score, 0.01)
}

fn add_entry(edit state: State, vendor: Str, number: Int) {
  state.entries.insert(("c", vendor, number), Entry { received_at: Moment.epoch(), box_count: 0 })
  state.predictions.insert(("c", vendor, number), Frozen.of(List<Prediction>()))
}

// Ann sends an entry, which takes over her public score.
fn move_score(edit state: State, score: Score, entry: Int) {
  add_entry(edit state, "ann", entry)
  set_standing(edit state, standing_at(score, entry))
}

test "a vendor acts only for themselves, and only while the contest is open" {
  (user, phase) = (each("ann", "bo", "olga"), each(Phase.all))
  var before = state_in(phase)
  add_entry(edit before, "ann", 1)
  allowed = user == "ann" and phase == :open
  choosing = Vendor { name: "ann", chosen: 1 }
  expect is_allowed(before, user, state => add_entry(edit state, "ann", 2)) == allowed
  expect is_allowed(before, user, state => move_score(edit state, 0.5, 2)) == allowed
  expect is_allowed(before, user, state => state.vendors.put(("c", "ann"), choosing)) == allowed
  expect not is_allowed(before, "bo", state => add_entry(edit state, "bo", 1))
}

test "an entry is saved with its boxes" {
  key: EntryKey = ("c", "ann", 1)
  (before, entry) = (state_in(:open), Entry { received_at: Moment.epoch(), box_count: 0 })
  boxes = Frozen.of(List<Prediction>())
  expect not is_allowed(before, "ann", state => state.entries.insert(key, entry))
  expect not is_allowed(before, "ann", state => state.predictions.insert(key, boxes))
}

test "an entry can't be edited" {
  var before = state_in(:open)
  add_entry(edit before, "ann", 1)
  box = Rect { left: 0, top: 0, right: 1, bottom: 1 }
  better: List<Prediction> = [Prediction { confidence: 1, scene: 0, label: 0, box }]
  larger = Entry { received_at: Moment.epoch(), box_count: 1 }
  expect not is_allowed(before, "ann", state => state.entries.put(("c", "ann", 1), larger))
  expect not is_allowed(
    before,
    "ann",
    state => state.predictions.put(("c", "ann", 1), Frozen.of(better)),
  )
}

test "an entry can't be taken back" {
  var before = state_in(:open)
  add_entry(edit before, "ann", 1)
  expect not is_allowed(before, "ann", state => state.entries.remove(("c", "ann", 1)))
  expect not is_allowed(before, "ann", state => state.predictions.remove(("c", "ann", 1)))
}

test "a public score moves only on a clear gain, and can't be reset" {
  var before = state_in(:open)
  move_score(edit before, 0.5, 1)
  expect is_allowed(before, "ann", state => move_score(edit state, 0.51, 2))
  expect not is_allowed(before, "ann", state => move_score(edit state, 0.509999, 2))
  expect not is_allowed(before, "ann", state => set_standing(edit state, none))
  expect not is_allowed(before, "ann", state => state.vendors.remove(("c", "ann")))
}

test "a public score moves only to an entry that has just been sent" {
  var before = state_in(:open)
  move_score(edit before, 0.5, 1)
  add_entry(edit before, "bo", 3)
  holder = each(1..=4)
  expect is_allowed(before, "ann", state => {
    add_entry(edit state, "ann", 2)
    set_standing(edit state, standing_at(0.9, holder))
  }) == (holder == 2)

  with_head_start = Vendor { name: "cy", standing: standing_at(0.9, 1) }
  expect not is_allowed(before, "olga", state => state.vendors.insert(("c", "cy"), with_head_start))
}

test "a vendor keeps their name" {
  renamed = Vendor { name: "bo" }
  expect not is_allowed(state_in(:open), "ann", state => state.vendors.put(("c", "ann"), renamed))
}

test "a vendor chooses among their own entries" {
  var before = state_in(:open)
  for key in [("c", "ann", 1), ("c", "bo", 2)] {
    before.entries.insert(key, Entry { received_at: Moment.epoch(), box_count: 0 })
  }

  chosen = each(1, 2)
  ann = Vendor { name: "ann", chosen }
  expect is_allowed(before, "ann", state => state.vendors.put(("c", "ann"), ann)) == (chosen == 1)
}

test "a final score is saved once, after closing" {
  phase = each(Phase.all)
  var before = state_in(phase)
  move_score(edit before, 0.5, 1)
  expect is_allowed(before, "", state => state.final_scores.put(("c", "ann"), 0.5))
    == (phase == :closed)

  before.final_scores.put(("c", "ann"), 0.5)
  expect not is_allowed(before, "olga", state => state.final_scores.put(("c", "ann"), 0.6))
  expect not is_allowed(before, "olga", state => state.final_scores.remove(("c", "ann")))
}

test "only a vendor who has entered gets a final score" {
  // Ann was admitted, and Bo wasn't.
  key: VendorKey = ("c", each("ann", "bo"))
  expect not is_allowed(state_in(:closed), "", state => state.final_scores.put(key, 0.5))
}
