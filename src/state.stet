// The stored data, and the rules that every change to it follows.
import error
import server/saved_state { Tx }
import server/store
import ./catalog { Catalog }
import ./contest { Contest }

pub const organizer_role = 1

pub type State {
  // These are keyed by the contest's id.
  pub contests: store.Table<Text, Contest> = store.Table(),
  pub catalogs: store.Table<Text, Frozen<Catalog>> = store.Table(),
}

pub State is store.Tables

pub const database = saved_state.Database<State>.new()

// These two fail with 404 if there's no such contest.
pub fn State.contest(self, id: Str) -> Contest { error.found(@contests.get(id)) }
pub fn State.catalog(self, id: Str) -> Frozen<Catalog> { error.found(@catalogs.get(id)) }

pub State is saved_state.Stored {
  keeps_members = true

  fn rules(before: State, after: State, edit tx: Tx) {
    State { contests, catalogs } = after
    is_organizer = tx.role >= organizer_role

    run_by_organizer = contests.all_changes(before.contests, (_, _, _) => is_organizer)
      and catalogs.all_changes(before.catalogs, (_, _, _) => is_organizer)
    tx.guard_rule("only an organizer sets up or runs a contest", run_by_organizer)
  }
}
