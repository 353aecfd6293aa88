// The routes that explain the final ranking. They work out each reply afresh, and save nothing.
import error
import format { Flat }
import json { Json }
import server/http { Later, MaybeStaff, Request, Staff }
import server/verbs { Verbs }
import ./accounts
import ./boxes { MinOverlap }
import ./breakdown { Breakdown, Counts }
import ./closing
import ./cutoff { Precision }
import ./entries
import ./groups { Tally, Verdict }
import ./matching { Answers, Prediction }
import ./scoring { Score }
import ./state { EntryKey, State, database }
import ./turns
import ./uploads { Billionths }

pub fn add_routes(edit router: http.Router<Text>) {
  router.with(http.Options { cpu: 60s, time_limit: 5m }, group => {
    group.read("GET /contests/:id/report", show_report)
    group.read("GET /contests/:id/comparison", show_comparison)
  })
}

fn account_id(name: Str) -> Text? { accounts.find_by_name(database.members(), name)?.id }

// The entry that a vendor was ranked on, and the answers that it was scored against.
data RankedEntry {
  vendor: Text,
  number: Int,
  final_score: Score,
  predictions: Frozen<List<Prediction>>,
  answers: Frozen<Answers>,
}

// Returns the vendor's name and their entry's key. It's quick, so a handler calls it first too, and
// a request that will be refused doesn't wait for a turn.
pub fn find_ranked(state: State, id: Str, account: Text?) -> (Text, EntryKey) {
  // There's nothing to find before closing, and after it just the entry that the vendor is ranked
  // on.
  claim if succeeds {
    state.contests.row(id)?.phase == :closed
      and account is some(asked)
      and state.vendors.row((id, asked)) is some(own)
      and own.entry_to_rank() is some(ranked)
      and result == (own.name, (id, asked, ranked))
  }

  _ = closing.ranking(state, id)
  vendor_id = account else fail not_ranked()
  vendor = state.vendors.get((id, vendor_id)) else fail not_ranked()
  number = vendor.entry_to_rank() else fail not_ranked()
  (vendor.name, (id, vendor_id, number))
}

fn ranked_entry(state: State, id: Str, account: Text?) -> RankedEntry {
  (vendor, key) = find_ranked(state, id, account)
  RankedEntry {
    vendor,
    number: key.2,
    final_score: state.final_scores.get((id, key.1)) else panic("a ranked vendor has a score"),
    predictions: state.predictions.get(key) else panic("an entry is never removed"),
    answers: state.unsealed_answers(id) else panic("a contest that has a ranking has closed"),
  }
}

fn not_ranked() -> error.Error { error.not_found("no vendor of that name is ranked") }

type VendorName = Text where not it.is_empty(), "can't be empty"
data Subject is http.Query { vendor: VendorName }

pub data ReportOptions { precision: Precision = 0.9, overlap: MinOverlap? }
ReportOptions is http.Query { null_is_none = false }

pub data LabelRow { label: Text, counts: Flat<Counts> }

pub data Report {
  vendor: Text,
  entry: Int,
  precision: Precision,
  overlap: MinOverlap,
  cutoff: Billionths?,
  score: Score,
  totals: Counts,
  labels: List<LabelRow>,
  labels_never_found: Int,
}

Report is Json { writes_null = true }

fn show_report(
  asker: MaybeStaff<Text>,
  request: Request,
  id: Str,
  subject: Later<Subject>,
  options: Later<ReportOptions>,
) -> Report {
  account = allowed_subject(asker, id, subject)
  asked = options.read()
  _ = database.read(request, state => find_ranked(state, id, account))
  turns.explain(
    asker.caller.id,
    () => database.read(request, state => report(state, id, account, asked)),
  )
}

// Returns the id of the account that's asked about, if anyone has that name. A vendor is refused in
// the same way whether or not a name is a rival's.
fn allowed_subject(asker: MaybeStaff<Text>, id: Str, subject: Later<Subject>) -> Text? {
  if asker.staff is not none { return account_id(subject.read().vendor) }
  _ = entries.find_vendor(database.state(), id, asker.caller.id)
  if account_id(subject.read().vendor) != asker.caller.id {
    fail error.forbidden("a vendor can ask only for their own report")
  }

  asker.caller.id
}

pub fn report(state: State, id: Str, account: Text?, asked: ReportOptions) -> Report {
  // It's the breakdown of the vendor's ranked entry, on their contest's private answers. At the
  // contest's own overlap, its score is the one in the ranking.
  claim if succeeds {
    account is some(vendor_id)
      and state.vendors.row((id, vendor_id))?.entry_to_rank() == result.entry
      and state.predictions.row((id, vendor_id, result.entry)) is some(boxes)
      and state.unsealed_answers(id) is some(answers)
      and result.shows(Breakdown(answers, boxes, result.overlap, asked.precision))
      and if state.contests.row(id)?.min_overlap == result.overlap {
        state.final_scores.row((id, vendor_id)) == result.score
      } else {
        result.score == scoring.score(answers, boxes, result.overlap)
      }
  }

  claim if succeeds {
    result.overlap == (asked.overlap else state.contests.row(id)?.min_overlap)
  }

  entry = ranked_entry(state, id, account)
  own_overlap = state.contest(id).min_overlap
  overlap = asked.overlap else own_overlap
  explained = Breakdown(entry.answers, entry.predictions, overlap, asked.precision)
  catalog = state.catalog(id)
  Report {
    vendor: entry.vendor,
    entry: entry.number,
    precision: asked.precision,
    overlap,
    cutoff: explained.cutoff.map(confidence => Billionths.units(confidence)),

    // An earlier version may have saved a score that it rounded the other way.
    score: if overlap == own_overlap { entry.final_score } else { explained.score },
    totals: explained.totals,
    labels: explained.rows.map(row => {
      LabelRow { label: catalog.labels[row.label], counts: Flat(row.counts) }
    }),
    labels_never_found: explained.labels_never_found(),
  }
}

spec fn Report.shows(self, explained: Breakdown) -> Bool {
  @totals == explained.totals
    and @cutoff?.units == explained.cutoff
    and @labels.map(row => row.counts.value) == explained.rows.map(row => row.counts)
}

data Pairing { vendor: VendorName, against: VendorName, overlap: MinOverlap? }
Pairing is http.Query { null_is_none = false }

pub data Comparison is Json {
  vendor: Text,
  against: Text,
  overlap: MinOverlap,
  tally: Flat<Tally>,
  verdict: Verdict,
}

fn show_comparison(
  organizer: Staff<Text>,
  request: Request,
  id: Str,
  asked: Pairing,
) -> Comparison {
  (vendor, against) = (account_id(asked.vendor), account_id(asked.against))
  for account in [vendor, against] {
    _ = database.read(request, state => find_ranked(state, id, account))
  }

  turns.explain(
    organizer.id,
    () => database.read(request, state => comparison(state, id, vendor, against, asked.overlap)),
  )
}

pub fn comparison(
  state: State,
  id: Str,
  vendor: Text?,
  against: Text?,
  asked_overlap: MinOverlap?,
) -> Comparison {
  (entry, rival) = (ranked_entry(state, id, vendor), ranked_entry(state, id, against))
  overlap = asked_overlap else state.contest(id).min_overlap
  tally = groups.compare(entry.answers, entry.predictions, rival.predictions, overlap)
  Comparison {
    vendor: entry.vendor,
    against: rival.vendor,
    overlap,
    tally: Flat(tally),
    verdict: tally.verdict(),
  }
}
