// Explains an entry's score: what it finds above a cutoff, and what goes wrong, label by label.
import ./boxes { MinOverlap, overlap }
import ./cutoff { Precision, found_in, kept_count }
import ./matching {
  Answers, Confidence, Item, ItemId, LabelNumber, Prediction, SceneNumber, match_items, target,
}
import ./scoring { Score }

pub data Counts { items: Int, found: Int, duplicate: Int, wrong_label: Int, loose: Int, stray: Int }
pub data Row { label: LabelNumber, counts: Counts }
pub data Breakdown { score: Score, cutoff: Confidence?, totals: Counts, rows: List<Row> }

// Each true item and each kept prediction makes one mark, in its label's row.
type Column = items | found | duplicate | wrong_label | loose | stray
data Mark { label: LabelNumber, column: Column }

// Predictions for scenes that these answers don't cover are left out.
pub fn Breakdown.new(
  answers: Answers,
  predictions: [Prediction],
  least: MinOverlap,
  wanted: Precision,
) -> Breakdown {
  claim result.score == scoring.score(answers, predictions, least)

  // Each item is counted once, and so is each prediction at or above the cutoff.
  claim result.totals.items == answers.item_count()
  claim result.totals.kept() == predictions
    .filter(line => answers.scenes.has(line.scene))
    .count(line => is_kept(line, result.cutoff))

  // What's kept reaches the precision that was asked for.
  claim result.totals.found * 1_000 >= result.totals.kept() * wanted.units

  // No label has more found than it has items.
  claim every row in result.rows { row.counts.found <= row.counts.items }

  // The rows sum to the totals.
  claim every column: Column {
    result.rows.sum(row => row.counts.under(column)) == result.totals.under(column)
  }

  ranked = scoring.rank(answers, predictions)
  matches = match_items(answers, ranked, least)
  kept = kept_count(ranked, matches, wanted)
  of_items = item_marks(answers)
  of_kept = prediction_marks(answers, ranked[..kept], matches[..kept], least)
  prove of_items.count(mark => mark.column == :items) == of_items.size
  prove of_items.count(mark => mark.column == :found) == 0
  prove of_kept.count(mark => mark.column == :items) == 0
  prove every label: LabelNumber {
    marks_in(of_items + of_kept, label, :found) <= marks_in(of_items + of_kept, label, :items)
  } by {
    found_is_within_items(answers, of_kept, matches[..kept], label)
    prove marks_in(of_items, label, :found) == 0
  }

  marks = of_items + of_kept
  totals = counts_of(marks)
  prove totals.items == marks.size - kept
  prove totals.kept() == kept
  prove totals.found == found_in(matches[..kept])
  cutoff = ranked[..kept].last()?.confidence
  prove every i in 0..ranked.size { is_kept(ranked[i], cutoff) == (i < kept) }
  prove every n in 0..=ranked.size {
    ranked[..n].count(line => is_kept(line, cutoff)) == min(n, kept)
  }

  prove ranked.count(line => is_kept(line, cutoff)) == kept
  Breakdown {
    score: scoring.score_matches(ranked, matches, answers.item_count()),
    cutoff,
    totals,
    rows: rows_of(marks),
  }
}

// Reordering an entry's predictions changes nothing in its breakdown.
pub proof fn order_is_ignored(
  answers: Answers,
  entry: [Prediction],
  reordered: [Prediction],
  least: MinOverlap,
  wanted: Precision,
) {
  require is_permutation(entry, reordered)
  claim if Breakdown(answers, entry, least, wanted) returns one
      and Breakdown(answers, reordered, least, wanted) returns other {
    one == other
  }

  prove scoring.rank(answers, entry) == scoring.rank(answers, reordered)
}

pub fn Breakdown.labels_never_found(self) -> Int {
  @rows.count(row => row.counts.items > 0 and row.counts.found == 0)
}

fn item_marks(answers: Answers) -> List<Mark> {
  claim result.size == answers.item_count()
  claim every mark in result { mark.column == :items }
  claim every label: LabelNumber {
    marks_in(result, label, :items) == items_labeled(answers.scenes.entry_list(), label)
  }

  scenes = answers.scenes.entry_list()
  var marks = List<Mark>()
  for at, scene in scenes {
    invariant marks.size == scenes[..at].sum(it => it.value.size)
    invariant every label: LabelNumber {
      marks_in(marks, label, :items) == items_labeled(scenes[..at], label)
    }

    marks.append(scene.value.map(item => Mark { label: item.label, column: :items }))
  }

  marks
}

fn prediction_marks(
  answers: Answers,
  kept: [Prediction],
  matches: [ItemId?],
  least: MinOverlap,
) -> List<Mark> {
  proved require matches.size == kept.size
  claim result.size == kept.size
  claim every i, mark in result {
    mark.label == kept[i].label
      and mark.column != :items
      and (mark.column == :found) == (matches[i] is not none)
  }

  claim result.count(mark => mark.column == :found) == found_in(matches)

  List.filled_by(kept.size, at => Mark {
    label: kept[at].label,
    column: if matches[at] is none { false_alarm(answers, kept[at], least) } else { :found },
  })
}

// Says why a prediction found nothing.
fn false_alarm(answers: Answers, prediction: Prediction, least: MinOverlap) -> Column {
  Prediction { scene, label, box, .. } = prediction
  items = answers.scenes[scene]
  if target(answers, prediction, least) is not none {
    :duplicate
  } else if items.any(item => item.label != label and overlap(item.box, box).reaches(least)) {
    :wrong_label
  } else if items.any(item => item.label == label and overlap(item.box, box).both > 0) {
    :loose
  } else {
    :stray
  }
}

fn counts_of(marks: [Mark]) -> Counts {
  claim every column: Column {
    result.under(column) == marks.count(mark => mark.column == column)
  }

  claim result.items + result.kept() == marks.size

  Counts {
    items: marks.count(mark => mark.column == :items),
    found: marks.count(mark => mark.column == :found),
    duplicate: marks.count(mark => mark.column == :duplicate),
    wrong_label: marks.count(mark => mark.column == :wrong_label),
    loose: marks.count(mark => mark.column == :loose),
    stray: marks.count(mark => mark.column == :stray),
  }
}

// The most items not found come first. Labels are numbered in byte order of name.
fn rows_of(marks: [Mark]) -> List<Row> {
  claim every column: Column {
    result.sum(row => row.counts.under(column)) == marks.count(mark => mark.column == column)
  }

  claim every row in result {
    every column: Column {
      row.counts.under(column) == marks_in(marks, row.label, column)
    }
  }

  groups = marks.group_by(mark => mark.label)
  rows = groups.entry_list().map(group => Row { label: group.key, counts: counts_of(group.value) })
  prove every column: Column {
    rows.sum(row => row.counts.under(column)) == marks.count(mark => mark.column == column)
  } by {
    sum_by_groups(marks, mark => mark.label, groups, mark => Int(mark.column == column))
    prove every i, group in groups.entry_list() {
      rows[i].counts.under(column) == group.value.sum(mark => Int(mark.column == column))
    }
  }

  rows.sorted_by(row => (row.counts.found - row.counts.items, row.label))
}

spec fn is_kept(prediction: Prediction, cutoff: Confidence?) -> Bool {
  cutoff is some(lowest) and prediction.confidence >= lowest
}

spec fn Counts.kept(self) -> Int { @found + @duplicate + @wrong_label + @loose + @stray }

spec fn Counts.under(self, column: Column) -> Int {
  match column {
    :items => @items
    :found => @found
    :duplicate => @duplicate
    :wrong_label => @wrong_label
    :loose => @loose
    :stray => @stray
  }
}

spec fn marks_in(marks: [Mark], label: LabelNumber, column: Column) -> Int {
  marks.count(mark => mark.label == label and mark.column == column)
}

type Scene = MapEntry<SceneNumber, List<Item>>

spec fn items_labeled(scenes: [Scene], label: LabelNumber) -> Int {
  scenes.sum(scene => scene.value.count(item => item.label == label))
}

// The ids of a scene's items that have this label.
spec fn ids_in(scene: SceneNumber, items: List<Item>, end: Int, label: LabelNumber) -> [ItemId?] {
  decreases end
  claim if 0 <= end <= items.size {
    result.size == items[..end].count(item => item.label == label) and every at in 0..end {
      if items[at].label == label { result.has((scene, at)) }
    }
  }

  if not (0 < end <= items.size) { return [] }
  earlier = ids_in(scene, items, end - 1, label)
  if items[end - 1].label == label { earlier + [some((scene, end - 1))] } else { earlier }
}

spec fn ids_labeled(scenes: [Scene], label: LabelNumber) -> [ItemId?] {
  claim result.size == items_labeled(scenes, label)
  claim every scene in scenes {
    every at, item in scene.value {
      if item.label == label { result.has((scene.key, at)) }
    }
  }

  last = scenes.last() else return []
  ids_labeled(scenes[..scenes.size - 1], label)
    + ids_in(last.key, last.value, last.value.size, label)
}

// Each find is of a different item with the same label, so there can't be more finds than those.
proof fn found_is_within_items(
  answers: Answers,
  marks: [Mark],
  matches: [ItemId?],
  label: LabelNumber,
) {
  require matches.size == marks.size
  require every later in 0..marks.size {
    every earlier in 0..later { matches[later] is none or matches[later] != matches[earlier] }
  }

  require every i, mark in marks {
    if mark.column == :found {
      matches[i] is some((scene, at))
        and answers.scenes.get(scene) is some(items)
        and at < items.size
        and items[at].label == mark.label
    }
  }

  claim marks_in(marks, label, :found) <= items_labeled(answers.scenes.entry_list(), label)

  finds =
    range_list(0, marks.size).filter(i => marks[i].label == label and marks[i].column == :found)
  prove finds.size == marks_in(marks, label, :found)
  pigeonhole(finds, i => matches.get(i) else none, ids_labeled(answers.scenes.entry_list(), label))
}
