import ./boxes { Rect }
import ./catalog { Catalog, Name, number_of }
import ./matching { Item }
import ./model { Few }

const box = Rect { left: 0, top: 0, right: 1, bottom: 1 }

// The items are dealt into three scenes, and the predictions are all for a fourth.
fn missing_from(labels: [Name], stocked: [Name], predicted: [Name]) -> MissingLabels {
  names = Catalog(["a", "b", "c"], ["d"], labels).labels
  var answers = Answers { scenes: Map() }
  for at, name in stocked {
    label = number_of(names, name) else panic("it isn't a label")
    answers.scenes.get_or_insert(u16(at % 3), []).push(Item { label, box })
  }

  MissingLabels(names, answers, predicted.map(name => {
    label = number_of(names, name) else panic("it isn't a label")
    Prediction { confidence: 0, scene: 3, label, box }
  }))
}

fn product(number: Int) -> Name { "product {number}" }

test "missing labels are listed once each, in byte order" {
  labels: List<Name> = ["éclair", "tea", "9", "Zest", "10", "tea bag"]
  expect missing_from(labels, labels + labels, [])
    == MissingLabels { count: 6, names: ["10", "9", "Zest", "tea", "tea bag", "éclair"] }
}

test "all are counted, and at most 20 are listed" {
  (count, listed) = each((19, 19), (20, 20), (21, 20))
  labels = List.filled_by(count, number => product(number))
  missing = missing_from(labels, labels, [])
  expect missing.count == count and missing.names.size == listed
}

type Product = Int where 0 <= it < 40

test "missing labels agree with a plain model" (item_counts: [Few; 40], guesses: List<Product>) {
  labels = List.filled_by(40, number => product(number))
  predicted = guesses.map(number => product(number))
  var stocked = List<Name>()
  for number, count in item_counts { stocked.grow_by(count, product(number)) }

  expected = labels
    .filter(name => stocked.has(name) and not predicted.has(name))
    .map(name => Text(name))
    .sorted()
  expect missing_from(labels, stocked, predicted)
    == MissingLabels { count: expected.size, names: expected.first_items(20) }
}
