// Proves that no reply before closing depends on the private answers. Nothing calls this code:
// `stet prove` proves it. Only final scores, reports and comparisons are made from those answers,
// and `State.rules` allows no final score before closing.
//
// Creating a contest and closing one aren't covered here. There's a function for each other way
// that a route reads or changes a contest that hasn't closed. Add one for each new route.
import error
import server/saved_state { Tx }
import ./accounts { Account }
import ./boxes { MinOverlap }
import ./closing
import ./contests
import ./entries
import ./halves { Halves }
import ./ladder { EntryNumber }
import ./leaderboard
import ./reports
import ./scored { Scored }
import ./state { State }
import ./vendors

// The stored data of two servers, which may be any at all.
pub data Worlds { one: State, other: State }

type Outcome<T> = replied(T) | refused(error.Error)

// If the two differ only in their private answers, both give this call the same reply or refusal.
// They then still differ only in those, so the same goes for any run of calls.
inline fn Worlds.agree_on<T: Owned>(
  edit self,
  call: fn(edit State) -> T fails error.Error,
) -> ProofOnly<Bool> {
  spec were_alike = @one.differs_only_in_private_answers(@other)
  from_one = Outcome.replied(call(edit @one)) catch refusal { :refused(refusal) }
  from_other = Outcome.replied(call(edit @other)) catch refusal { :refused(refusal) }
  proof_only(
    if were_alike {
      identical(from_one, from_other) and @one.differs_only_in_private_answers(@other)
    }
  )
}

pub fn list_contests(edit worlds: Worlds, wanted: contests.Wanted) -> ProofOnly<Bool>
    fails nothing {
  claim result

  worlds.agree_on(state => contests.contest_page(state, wanted))
}

pub fn show_contest(edit worlds: Worlds, id: Str) -> ProofOnly<Bool> fails nothing {
  claim result

  worlds.agree_on(state => contests.details(state, id))
}

pub fn set_answers(edit worlds: Worlds, id: Str, answers: Halves) -> ProofOnly<Bool> fails nothing {
  claim result

  worlds.agree_on(state => contests.replace_answers(edit state, id, answers))
}

pub fn open(edit worlds: Worlds, id: Str) -> ProofOnly<Bool> fails nothing {
  claim result

  worlds.agree_on(state => contests.open_draft(edit state, id))
}

pub fn admit(edit worlds: Worlds, id: Str, account: Account?) -> ProofOnly<Bool> fails nothing {
  claim result

  worlds.agree_on(state => vendors.add_vendor(edit state, id, account))
}

pub fn list_vendors(edit worlds: Worlds, id: Str) -> ProofOnly<Bool> fails nothing {
  claim result

  worlds.agree_on(state => vendors.admitted(state, id))
}

// An entry's file is read and scored by this alone, so it also covers the refusal of a bad file.
pub fn prepare_entry(edit worlds: Worlds, id: Str, user_id: Str) -> ProofOnly<Bool> fails nothing {
  claim result

  worlds.agree_on(state => entries.public_test(state, id, user_id))
}

pub fn add_entry(edit worlds: Worlds, tx: Tx, id: Str, scored: Scored) -> ProofOnly<Bool>
    fails nothing {
  claim result

  worlds.agree_on(state => entries.add_entry(edit state, tx, id, scored))
}

pub fn list_entries(edit worlds: Worlds, id: Str, user_id: Str) -> ProofOnly<Bool> fails nothing {
  claim result

  worlds.agree_on(state => entries.own_entries(state, id, user_id))
}

pub fn choose(edit worlds: Worlds, id: Str, user_id: Str, entry: EntryNumber) -> ProofOnly<Bool>
    fails nothing {
  claim result

  worlds.agree_on(state => entries.set_choice(edit state, id, user_id, entry))
}

pub fn show_leaderboard(edit worlds: Worlds, id: Str) -> ProofOnly<Bool> fails nothing {
  claim result

  worlds.agree_on(state => leaderboard.leaderboard(state, id))
}

pub fn show_ranking(edit worlds: Worlds, id: Str) -> ProofOnly<Bool> fails nothing {
  claim result

  worlds.agree_on(state => closing.ranking(state, id))
}

// What a report or a comparison checks before it waits for a turn.
pub fn find_ranked(edit worlds: Worlds, id: Str, account_id: Text?) -> ProofOnly<Bool>
    fails nothing {
  claim result

  worlds.agree_on(state => reports.find_ranked(state, id, account_id))
}

pub fn show_report(
  edit worlds: Worlds,
  id: Str,
  account_id: Text?,
  asked: reports.ReportOptions,
) -> ProofOnly<Bool> fails nothing {
  claim result

  if worlds.one.contests.get(id)?.phase == :closed { return proof_only(true) }
  worlds.agree_on(state => reports.report(state, id, account_id, asked))
}

pub fn show_comparison(
  edit worlds: Worlds,
  id: Str,
  vendor_id: Text?,
  rival_id: Text?,
  overlap: MinOverlap?,
) -> ProofOnly<Bool> fails nothing {
  claim result

  if worlds.one.contests.get(id)?.phase == :closed { return proof_only(true) }
  worlds.agree_on(state => reports.comparison(state, id, vendor_id, rival_id, overlap))
}
