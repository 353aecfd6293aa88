// Finds the labels that an entry leaves out, so that its receipt can warn of them.
import ./matching { Answers, Prediction }

const max_listed = 20

// `names` has only the first few of the labels that are counted.
pub data MissingLabels { count: Int, names: List<Text> }

// `labels` are a catalog's, and so are in byte order.
pub fn MissingLabels.new(
  labels: [Text],
  answers: Answers,
  predictions: [Prediction],
) -> MissingLabels {
  numbers = left_out(answers, predictions)
  var count = 0, names = List<Text>()
  for number, name in labels {
    if not numbers.has(number) { continue }
    count += 1
    if names.size < max_listed { names.push(name) }
  }

  MissingLabels { count, names }
}

// The numbers of the labels that have an item and no prediction.
fn left_out(answers: Answers, predictions: [Prediction]) -> Set<Int> {
  var numbers = Set<Int>()
  for _, items in answers.scenes {
    for item in items { numbers.add(item.label) }
  }

  for prediction in predictions { numbers.swap_remove(prediction.label) }
  numbers
}
