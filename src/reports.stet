// The routes that explain the final ranking. They work out each reply afresh, and save nothing.
import error
import format { Flat }
import json { Json }
import server/http { Later, MaybeStaff, Request, Staff }
import server/verbs { Verbs }
import ./accounts
import ./boxes { MinOverlap }
import ./breakdown { Breakdown, Counts }
import ./closing
import ./cutoff { Precision }
import ./entries
import ./groups { Tally, Verdict }
import ./matching { Answers, Billionths, Prediction }
import ./scoring { Score }
import ./state { State, database }
import ./turns

pub fn add_routes(edit router: http.Router<Text>) {
  router.with(turns.report_options, group => {
    group.read("GET /contests/:id/report", show_report)
    group.read("GET /contests/:id/comparison", show_comparison)
  })
}

fn account_id_of(name: Str) -> Text? { accounts.find_by_name(database.members(), name)?.id }

// `id` is their account's, and `entry` is the number of the one that they were ranked on.
pub data RankedVendor { id: Text, name: Text, entry: Int }

// `account_id` is none if nobody has the name that was asked for. That gets its 404 only once the
// ranking is shown, like any other name that isn't in it.
pub fn find_ranked(state: State, id: Str, account_id: Text?) -> RankedVendor {
  // There's nothing to find before closing, and after it just the entry that the vendor is ranked
  // on.
  claim if succeeds {
    state.contests.row(id)?.phase == :closed
      and account_id == result.id
      and state.vendors.row((id, result.id)) is some(own)
      and own.name == result.name
      and own.entry_to_rank() == result.entry
  }

  closing.check_ranking_is_shown(state, id)
  vendor_id = account_id else fail not_ranked()
  vendor = state.vendors.get((id, vendor_id)) else fail not_ranked()
  entry = vendor.entry_to_rank() else fail not_ranked()
  RankedVendor { id: vendor_id, name: vendor.name, entry }
}

fn not_ranked() -> error.Error { error.not_found("no vendor of that name is ranked") }

// Fails as `find_ranked` does. A handler calls it before it gets in line, so that a request that
// will be refused doesn't wait for a turn.
fn check_is_ranked(request: Request, id: Str, account_id: Text?) {
  _ = database.read(request, state => find_ranked(state, id, account_id))
}

// The entry that a vendor was ranked on, and the answers that it was scored against.
data RankedEntry {
  vendor_name: Text,
  number: Int,
  final_score: Score,
  predictions: Frozen<List<Prediction>>,
  answers: Frozen<Answers>,
}

fn ranked_entry(state: State, id: Str, account_id: Text?) -> RankedEntry {
  ranked = find_ranked(state, id, account_id)
  RankedEntry {
    vendor_name: ranked.name,
    number: ranked.entry,
    final_score: state.final_scores.get((id, ranked.id)) else panic("a ranked vendor has a score"),
    predictions: state.predictions.get((id, ranked.id, ranked.entry))
      else panic("an entry is never removed"),
    answers: state.unsealed_answers(id) else panic("a contest that has a ranking has closed"),
  }
}

type VendorName = Text where not it.is_empty(), "can't be empty"
data Subject is http.Query { vendor: VendorName }

pub data ReportOptions { precision: Precision = 0.9, overlap: MinOverlap? }
ReportOptions is http.Query { null_is_none = false }

pub data LabelRow { label: Text, counts: Flat<Counts> }

pub data Report {
  vendor: Text,
  entry: Int,
  precision: Precision,
  overlap: MinOverlap,
  cutoff: Billionths?,
  score: Score,
  totals: Counts,
  labels: List<LabelRow>,
  labels_never_found: Int,
}

Report is Json { writes_null = true }

fn show_report(
  asker: MaybeStaff<Text>,
  request: Request,
  id: Str,
  subject: Later<Subject>,
  options: Later<ReportOptions>,
) -> Report {
  account_id = allowed_subject(asker, id, subject)
  asked = options.read()
  check_is_ranked(request, id, account_id)
  turns.in_report_line(
    asker.caller.id,
    () => database.read(request, state => report(state, id, account_id, asked)),
  )
}

// Returns the id of the account that's asked about, if anyone has that name. A vendor is refused in
// the same way whether or not a name is a rival's.
fn allowed_subject(asker: MaybeStaff<Text>, id: Str, subject: Later<Subject>) -> Text? {
  if asker.staff is not none { return account_id_of(subject.read().vendor) }
  entries.check_is_admitted(database.state(), id, asker.caller.id)
  if account_id_of(subject.read().vendor) != asker.caller.id {
    fail error.forbidden("a vendor can ask only for their own report")
  }

  asker.caller.id
}

pub fn report(state: State, id: Str, account_id: Text?, asked: ReportOptions) -> Report {
  // It's the breakdown of the vendor's ranked entry, on their contest's private answers. At the
  // contest's own overlap, its score is the one in the ranking.
  claim if succeeds {
    account_id is some(vendor_id)
      and state.vendors.row((id, vendor_id))?.entry_to_rank() == result.entry
      and state.predictions.row((id, vendor_id, result.entry)) is some(boxes)
      and state.unsealed_answers(id) is some(answers)
      and result.shows(Breakdown(answers, boxes, result.overlap, asked.precision))
      and if state.contests.row(id)?.min_overlap == result.overlap {
        state.final_scores.row((id, vendor_id)) == result.score
      } else {
        result.score == scoring.score(answers, boxes, result.overlap)
      }
  }

  claim if succeeds {
    result.overlap == (asked.overlap else state.contests.row(id)?.min_overlap)
  }

  entry = ranked_entry(state, id, account_id)
  own_overlap = state.contest(id).min_overlap
  overlap = asked.overlap else own_overlap
  explained = Breakdown(entry.answers, entry.predictions, overlap, asked.precision)
  catalog = state.catalog(id)
  Report {
    vendor: entry.vendor_name,
    entry: entry.number,
    precision: asked.precision,
    overlap,
    cutoff: explained.cutoff.map(confidence => Billionths.units(confidence)),

    // An earlier version may have saved a score that it rounded the other way.
    score: if overlap == own_overlap { entry.final_score } else { explained.score },
    totals: explained.totals,
    labels: explained.rows.map(row => {
      LabelRow { label: catalog.labels[row.label], counts: Flat(row.counts) }
    }),
    labels_never_found: explained.labels_never_found(),
  }
}

spec fn Report.shows(self, explained: Breakdown) -> Bool {
  @totals == explained.totals
    and @cutoff?.units == explained.cutoff
    and @labels.map(row => row.counts.value) == explained.rows.map(row => row.counts)
}

data Pairing { vendor: VendorName, against: VendorName, overlap: MinOverlap? }
Pairing is http.Query { null_is_none = false }

pub data Comparison is Json {
  vendor: Text,
  against: Text,
  overlap: MinOverlap,
  tally: Flat<Tally>,
  verdict: Verdict,
}

fn show_comparison(
  organizer: Staff<Text>,
  request: Request,
  id: Str,
  asked: Pairing,
) -> Comparison {
  (vendor_id, rival_id) = (account_id_of(asked.vendor), account_id_of(asked.against))
  check_is_ranked(request, id, vendor_id)
  check_is_ranked(request, id, rival_id)
  turns.in_report_line(
    organizer.id,
    () => database.read(
      request,
      state => comparison(state, id, vendor_id, rival_id, asked.overlap),
    ),
  )
}

pub fn comparison(
  state: State,
  id: Str,
  vendor_id: Text?,
  rival_id: Text?,
  asked_overlap: MinOverlap?,
) -> Comparison {
  (entry, rival) = (ranked_entry(state, id, vendor_id), ranked_entry(state, id, rival_id))
  overlap = asked_overlap else state.contest(id).min_overlap
  tally = groups.compare(entry.answers, entry.predictions, rival.predictions, overlap)
  Comparison {
    vendor: entry.vendor_name,
    against: rival.vendor_name,
    overlap,
    tally: Flat(tally),
    verdict: tally.verdict(),
  }
}
