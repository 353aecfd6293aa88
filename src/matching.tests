import ./boxes { strip }

fn guess(left: Int, right: Int) -> Prediction {
  Prediction { confidence: 1, scene: 0, label: 0, box: strip(left, right) }
}

// Scene 0 has two like items, one mostly on top of the other, and scene 1 is empty.
fn found(ranked: [Prediction]) -> List<Size?> {
  items = [strip(0, 10), strip(2, 12)].map(box => Item { label: 0, box })
  answers = Answers { scenes: Map.of_pairs([(u16(0), items), (u16(1), List<Item>())]) }
  match_items(answers, ranked, 0.5).map(id => id.map(((_, at)) => at))
}

test "a prediction takes the item that it overlaps most, or the first of two that tie" {
  expect found([guess(2, 11), guess(0, 11)]) == [1, 0]
  expect found([guess(1, 11)]) == [0]
}

test "a duplicate is a false alarm, even if it also overlaps an item that's free" {
  expect found([guess(0, 10), guess(0, 10), guess(0, 11), guess(2, 12)]) == [0, none, none, 1]
}

test "the wrong label, the wrong scene or too little overlap is a false alarm" {
  right = guess(0, 5)
  wrong = [Prediction { ..right, label: 1 }, Prediction { ..right, scene: 1 }, guess(0, 4)]
  expect found([right]) == [0]
  expect found(wrong) == [none, none, none]
}
