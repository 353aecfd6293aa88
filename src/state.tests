// These tests break each rule in `State.rules` on purpose. The routes never do, so nothing else
// would notice if a rule were weakened or removed.

// Returns whether the rules let this user make the edit. Olga is the organizer.
fn is_allowed(before: State, user_id: Str, make_edit: fn(edit State)) -> Bool {
  role = if user_id == "olga" { organizer_role } else { 0 }
  var after = copy before, tx = saved_state.fake_tx(user_id, Moment.epoch(), role)
  make_edit(edit after)
  saved_state.run_rules(before, after, edit tx)
  tx.broken_rule is none
}

test "only an organizer sets up a contest" {
  contest = Contest { title: "Bins", min_overlap: 0.5 }
  expect is_allowed(State {}, "olga", state => state.contests.insert("c", contest))
  expect not is_allowed(State {}, "ann", state => state.contests.insert("c", contest))
}
