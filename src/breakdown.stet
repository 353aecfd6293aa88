// Explains an entry's score: what it finds above a cutoff, and what goes wrong, label by label.
import ./boxes { MinOverlap, overlap }
import ./cutoff { Precision, kept_count }
import ./matching { Answers, Confidence, ItemId, LabelNumber, Prediction, match_items, target }
import ./scoring { Score }

pub data Counts { items: Int, found: Int, duplicate: Int, wrong_label: Int, loose: Int, stray: Int }
pub data Row { label: LabelNumber, counts: Counts }
pub data Breakdown { score: Score, cutoff: Confidence?, totals: Counts, rows: List<Row> }

// Each true item and each kept prediction makes one mark, in its label's row.
type Column = items | found | duplicate | wrong_label | loose | stray
data Mark { label: LabelNumber, column: Column }

// Predictions for scenes that these answers don't cover are left out.
pub fn Breakdown.new(
  answers: Answers,
  predictions: [Prediction],
  least: MinOverlap,
  wanted: Precision,
) -> Breakdown {
  ranked = scoring.rank(answers, predictions)
  matches = match_items(answers, ranked, least)
  kept = kept_count(ranked, matches, wanted)
  marks = item_marks(answers) + prediction_marks(answers, ranked[..kept], matches[..kept], least)
  Breakdown {
    score: scoring.score_matches(ranked, matches, answers.item_count()),
    cutoff: ranked[..kept].last()?.confidence,
    totals: counts_of(marks),
    rows: rows_of(marks),
  }
}

pub fn Breakdown.labels_never_found(self) -> Int {
  @rows.count(row => row.counts.items > 0 and row.counts.found == 0)
}

fn item_marks(answers: Answers) -> List<Mark> {
  answers.scenes.values().flat_map(items => {
    items.map(item => Mark { label: item.label, column: :items })
  })
}

fn prediction_marks(
  answers: Answers,
  kept: [Prediction],
  matches: [ItemId?],
  least: MinOverlap,
) -> List<Mark> {
  List.filled_by(kept.size, at => Mark {
    label: kept[at].label,
    column: if matches[at] is none { false_alarm(answers, kept[at], least) } else { :found },
  })
}

// Says why a prediction found nothing.
fn false_alarm(answers: Answers, prediction: Prediction, least: MinOverlap) -> Column {
  Prediction { scene, label, box, .. } = prediction
  items = answers.scenes[scene]
  if target(answers, prediction, least) is not none {
    :duplicate
  } else if items.any(item => item.label != label and overlap(item.box, box).reaches(least)) {
    :wrong_label
  } else if items.any(item => item.label == label and overlap(item.box, box).both > 0) {
    :loose
  } else {
    :stray
  }
}

fn counts_of(marks: [Mark]) -> Counts {
  Counts {
    items: marks.count(mark => mark.column == :items),
    found: marks.count(mark => mark.column == :found),
    duplicate: marks.count(mark => mark.column == :duplicate),
    wrong_label: marks.count(mark => mark.column == :wrong_label),
    loose: marks.count(mark => mark.column == :loose),
    stray: marks.count(mark => mark.column == :stray),
  }
}

// The most items not found come first. Labels are numbered in byte order of name.
fn rows_of(marks: [Mark]) -> List<Row> {
  marks
    .group_by(mark => mark.label)
    .map((label, own) => Row { label, counts: counts_of(own) })
    .sorted_by(row => (row.counts.found - row.counts.items, row.label))
}
