// Boxes in a picture, and how much two of them overlap. It's all in whole numbers, so an overlap
// that's just at a threshold is on the same side of it on every machine.

// In hundredths of a pixel. A detector's box may reach past the picture's edge, and so below 0.
pub type Coordinate = Int where -10_000_000 <= it <= 10_000_000

pub data Rect { left: Coordinate, top: Coordinate, right: Coordinate, bottom: Coordinate }
  where left < right and top < bottom

pub Rect is Ordered

type Length = Int where 0 <= it <= 20_000_000
type Area = Int where 0 <= it <= 800_000_000_000_000

// Intersection over union, as a fraction: the area inside both boxes, and that inside either.
pub data Overlap { both: Area, either: Area } where either > 0 and both <= either

// The least overlap that counts as a match.
pub type MinOverlap = Decimal(2) where 0 < it <= 1

fn shared_length(start: Coordinate, end: Coordinate, from: Coordinate, to: Coordinate) -> Length {
  max(min(end, to) - max(start, from), 0)
}

fn Rect.area(self) -> Area { (@right - @left) * (@bottom - @top) }

pub fn overlap(a: Rect, b: Rect) -> Overlap {
  // Boxes overlap unless one is wholly to a side of the other. Touching doesn't count.
  claim (result.both == 0)
    == (a.right <= b.left or b.right <= a.left or a.bottom <= b.top or b.bottom <= a.top)
  claim if a == b { result.both == result.either }

  both = shared_length(a.left, a.right, b.left, b.right)
    * shared_length(a.top, a.bottom, b.top, b.bottom)
  Overlap { both, either: a.area() + b.area() - both }
}

pub fn Overlap.reaches(self, least: MinOverlap) -> Bool { @both * 100 >= @either * least.units }

pub fn Overlap.exceeds(self, other: Overlap) -> Bool {
  i128(@both) * i128(other.either) > i128(other.both) * i128(@either)
}
