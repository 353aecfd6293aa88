// Small contests for tests to generate, and a slow model of how they're scored.
import ./boxes { MinOverlap, Rect }
import ./matching { Answers, Item, Prediction }

// The generated cases are crowded, so that boxes overlap and confidences tie.
pub type Few = Int where 0 <= it <= 3
pub type Side = Int where 2 <= it <= 5
pub data Spot { scene: Bool, label: Bool, left: Few, top: Few, width: Side, height: Side }
pub data Guess { spot: Spot, confidence: Few }

fn Spot.item(self) -> Item {
  box = Rect { left: @left, top: @top, right: @left + @width, bottom: @top + @height }
  Item { label: if @label { 1 } else { 0 }, box }
}

pub fn answers_of(truth: [Spot]) -> Answers {
  Answers {
    scenes: Map.of_pairs([
      (u16(0), truth.filter(spot => not spot.scene).map(spot => spot.item())),
      (u16(1), truth.filter(spot => spot.scene).map(spot => spot.item())),
    ]),
  }
}

pub fn entry_of(guesses: [Guess]) -> List<Prediction> {
  guesses.map(guess => {
    Item { label, box } = guess.spot.item()
    Prediction {
      confidence: guess.confidence,
      scene: if guess.spot.scene { 1 } else { 0 },
      label,
      box,
    }
  })
}

// A plain model, in floats, which shares no code with the scorer and sorts nothing.
fn Spot.covers(self, x: Int, y: Int) -> Bool { 0 <= x - @left < @width and 0 <= y - @top < @height }

pub fn model_overlap(a: Spot, b: Spot) -> F64 {
  var both = 0
  for x in a.left..a.left + a.width {
    for y in a.top..a.top + a.height {
      if b.covers(x, y) { both += 1 }
    }
  }

  F64(both) / F64(a.width * a.height + b.width * b.height - both)
}

pub fn model_target(truth: [Spot], guess: Spot, least: MinOverlap) -> Size? {
  var best: Size? = none, best_overlap = 0.0
  for at, item in truth {
    if item.scene != guess.scene or item.label != guess.label { continue }
    ratio = model_overlap(item, guess)
    if ratio >= F64(least.units) / 100.0 and ratio > best_overlap {
      (best, best_overlap) = (at, ratio)
    }
  }

  best
}

pub fn model_score(truth: [Spot], guesses: [Guess], least: MinOverlap) -> F64 {
  var best_precisions = List.filled(truth.size, 0.0)
  for threshold in 0..=3 {
    kept = guesses.filter(guess => guess.confidence >= threshold)
    found = Set.of(kept.filter_map(guess => model_target(truth, guess.spot, least)))
    for item in found {
      best_precisions[item] = max(best_precisions[item], F64(found.size) / F64(kept.size))
    }
  }

  best_precisions.sum() / F64(truth.size)
}
