// Strips all have the same top and bottom, so their overlap can be read from their ends.
pub fn strip(left: Int, right: Int) -> Rect { Rect { left, top: 0, right, bottom: 10 } }

type Cell = Int where -3 <= it <= 6
type Side = Int where 1 <= it <= 6
data SmallRect { left: Cell, top: Cell, width: Side, height: Side }

fn SmallRect.rect(self) -> Rect {
  Rect { left: @left, top: @top, right: @left + @width, bottom: @top + @height }
}

fn Rect.has(self, x: Int, y: Int) -> Bool { @left <= x < @right and @top <= y < @bottom }

test "an overlap is what counting the cells gives" (first: SmallRect, second: SmallRect) {
  (a, b) = (first.rect(), second.rect())
  var both = 0, either = 0
  for x in -3..12 {
    for y in -3..12 {
      if a.has(x, y) and b.has(x, y) { both += 1 }
      if a.has(x, y) or b.has(x, y) { either += 1 }
    }
  }

  expect overlap(a, b) == Overlap { both, either }
}

test "an overlap that's just at the threshold reaches it" {
  expect Overlap { both: 100, either: 200 }.reaches(0.5)
  expect not Overlap { both: 100, either: 201 }.reaches(0.5)
}

test "the largest boxes are compared exactly" {
  whole = Rect { left: -10_000_000, top: -10_000_000, right: 10_000_000, bottom: 10_000_000 }
  nearly = Rect { ..whole, right: 9_999_999 }
  expect overlap(whole, whole).reaches(1) and not overlap(whole, nearly).reaches(1)
  expect overlap(whole, whole).exceeds(overlap(whole, nearly))
  expect not overlap(whole, whole).exceeds(overlap(nearly, nearly))
}
