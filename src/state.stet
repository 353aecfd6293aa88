// The stored data, and the rules that every change to it follows.
import server/saved_state { Tx }
import server/store
import ./contest { Contest }

pub const organizer_role = 1

pub type State { pub contests: store.Table<Text, Contest> = store.Table() }
pub State is store.Tables

pub const database = saved_state.Database<State>.new()

pub State is saved_state.Stored {
  keeps_members = true

  fn rules(before: State, after: State, edit tx: Tx) {
    State { contests } = after
    is_organizer = tx.role >= organizer_role

    run_by_organizer = contests.all_changes(before.contests, (_, _, _) => is_organizer)
    tx.guard_rule("only an organizer sets up or runs a contest", run_by_organizer)
  }
}
