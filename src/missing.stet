// Finds the labels that an entry leaves out, so that its receipt can warn of them.
import ./catalog
import ./matching { Answers, Item, Prediction }

const max_listed = 20

// `names` has only the first few of the labels that are counted.
pub data MissingLabels { count: Int, names: List<Text> }

// `labels` are a catalog's, and so are in byte order.
pub fn MissingLabels.new(
  labels: [Text],
  answers: Answers,
  predictions: [Prediction],
) -> MissingLabels {
  // Every missing label is counted, and the first 20 are listed.
  spec missing = range_list(0, labels.size).filter(label => is_missing(label, answers, predictions))
  claim result.count == missing.size
  claim result.names == missing[..min(missing.size, 20)].map(label => labels[label])

  claim result.has_no_false_warning(labels, answers, predictions)

  // No entry is lost to a panic while its warning is worked out.
  claim never panics

  numbers = left_out(answers, predictions)
  var count = 0, names = List<Text>()
  for number, name in labels {
    if not numbers.has(number) { continue }
    count += 1
    if names.size < max_listed { names.push(name) }
  }

  MissingLabels { count, names }
}

// The numbers of the labels that have an item and no prediction.
fn left_out(answers: Answers, predictions: [Prediction]) -> Set<Int> {
  claim every label: Int { result.has(label) == is_missing(label, answers, predictions) }

  var numbers = Set<Int>()
  for _, items in answers.scenes {
    invariant every label: Int {
      numbers.has(label)
        == any scene, done in answers.scenes { not _rest.has(scene) and has_label(done, label) }
    }

    spec before = numbers
    for at, item in items {
      invariant every label: Int {
        numbers.has(label) == (before.has(label) or has_label(items[..at], label))
      }

      numbers.add(item.label)
    }
  }

  for at, prediction in predictions {
    invariant every label: Int {
      numbers.has(label) == is_missing(label, answers, predictions[..at])
    }

    numbers.swap_remove(prediction.label)
  }

  numbers
}

spec fn has_label(items: [Item], label: Int) -> Bool {
  any item in items { item.label == label }
}

spec fn is_missing(label: Int, answers: Answers, predictions: [Prediction]) -> Bool {
  (any _, items in answers.scenes { has_label(items, label) })
    and every prediction in predictions { prediction.label != label }
}

// Unless the catalog repeats a name, each name has an item and no prediction, and is listed once.
pub spec fn MissingLabels.has_no_false_warning(
  self,
  labels: [Text],
  answers: Answers,
  predictions: [Prediction],
) -> Bool {
  if not catalog.is_ascending(labels) { return true }
  catalog.is_ascending(@names) and every name in @names {
    (any _, items in answers.scenes {
      any item in items { labels.get(item.label) == name }
    }) and every prediction in predictions { labels.get(prediction.label) != name }
  }
}
