// These tests break each rule in `State.rules` on purpose. The routes never do, so nothing else
// would notice if a rule were weakened or removed.

// Returns whether the rules let this user make the edit. Olga is the organizer.
fn is_allowed(before: State, user_id: Str, make_edit: fn(edit State)) -> Bool {
  role = if user_id == "olga" { organizer_role } else { 0 }
  var after = copy before, tx = saved_state.fake_tx(user_id, Moment.epoch(), role)
  make_edit(edit after)
  saved_state.run_rules(before, after, edit tx)
  tx.broken_rule is none
}

// A State with one contest, whose id is "c", and in which Ann is a vendor.
fn state_in(phase: Phase) -> State {
  var state = State {}
  state.contests.insert("c", Contest { title: "Bins", min_overlap: 0.5, phase })
  state.catalogs.insert("c", Frozen.of(Catalog(["a"], ["b"], ["milk"])))
  state.vendors.insert(("c", "ann"), Vendor { name: "ann" })
  state
}

fn some_answers() -> Frozen<Answers> { Frozen.of(Answers { scenes: Map() }) }

fn set_phase(edit state: State, phase: Phase) {
  _ = state.contests.update("c", contest => { contest.phase = phase })
}

test "only an organizer sets up or runs a contest" {
  (user, draft) = (each("olga", "ann"), state_in(:draft))
  allowed = user == "olga"
  expect is_allowed(draft, user, state => state.contests.insert("d", draft.contest("c"))) == allowed
  expect is_allowed(draft, user, state => state.catalogs.insert("d", draft.catalog("c"))) == allowed
  expect is_allowed(draft, user, state => state.public_answers.put("c", some_answers())) == allowed
  expect is_allowed(draft, user, state => state.private_answers.put("c", some_answers())) == allowed
  expect is_allowed(draft, user, state => set_phase(edit state, :open)) == allowed
}

test "a contest goes forward one phase at a time" {
  (from, to) = (each(Phase.all), each(Phase.all))
  expect is_allowed(state_in(from), "olga", state => set_phase(edit state, to))
    == (0 <= Int(to) - Int(from) <= 1)
}

test "a contest keeps its terms" {
  before = state_in(each(Phase.all))
  eased = Contest { ..before.contest("c"), min_overlap: 0.1 }
  swapped = Frozen.of(Catalog(["b"], ["a"], ["milk"]))
  expect not is_allowed(before, "olga", state => state.contests.put("c", eased))
  expect not is_allowed(before, "olga", state => state.contests.remove("c"))
  expect not is_allowed(before, "olga", state => state.catalogs.put("c", swapped))
}

test "answers change only in a draft" {
  before = state_in(each(:open, :closed))
  expect not is_allowed(before, "olga", state => state.public_answers.put("c", some_answers()))
  expect not is_allowed(before, "olga", state => state.private_answers.put("c", some_answers()))
}

test "only an organizer admits a vendor, and before closing" {
  (user, phase) = (each("olga", "bo"), each(Phase.all))
  bo = Vendor { name: "bo" }
  expect is_allowed(state_in(phase), user, state => state.vendors.insert(("c", "bo"), bo))
    == (user == "olga" and phase != :closed)
}
