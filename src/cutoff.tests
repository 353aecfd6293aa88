import ./boxes { Rect }

// Each word is a level of confidence, the highest first. A + found an item, and a - didn't.
fn kept_of(levels: Str, wanted: Precision) -> Size {
  box = Rect { left: 0, top: 0, right: 1, bottom: 1 }
  var ranked = List<Prediction>(), matches = List<ItemId?>()
  for at, level in levels.words().list() {
    for mark in level.bytes {
      matches.push(if mark == '+' { (u16(0), ranked.size) } else { none })
      ranked.push(Prediction { confidence: 100 - at, scene: 0, label: 0, box })
    }
  }

  kept_count(ranked, matches, wanted)
}

test "the cutoff finds the most items, even below levels that fall short" {
  expect kept_of("+ - - - - ++", 0.428) == 7
}

test "of the levels that find as many, the highest is the cutoff" {
  expect kept_of("+ + - -", 0.001) == 2
}

test "precision is compared exactly" {
  expect kept_of("+ - +", 0.666) == 3 and kept_of("+ - +", 0.667) == 1
  expect kept_of("- +", 0.5) == 2 and kept_of("+ + -", 1) == 2
}

test "a level is kept whole or not at all" {
  expect kept_of("+ +--", 0.6) == 1 and kept_of("+ +--", 0.5) == 4
}

test "nothing is kept if no level reaches the precision" {
  expect kept_of(each("", "- -", "+-", "- +"), 0.501) == 0
}
