// Decides which predictions found an item, and which are false alarms.
import ./boxes { MinOverlap, Rect, overlap }

// Positions in a contest's lists of scenes and labels.
pub type SceneNumber = u16
pub type LabelNumber = u16

// A confidence is kept as a whole number of billionths. Files and replies have it as a decimal.
pub type Confidence = Int where 0 <= it <= 1_000_000_000
pub type Billionths = Decimal(9)

pub data Item { label: LabelNumber, box: Rect }
pub Item is Ordered

// Confidence comes first, so that predictions sort by it.
pub data Prediction { confidence: Confidence, scene: SceneNumber, label: LabelNumber, box: Rect }
pub Prediction is Ordered

// The true items of some scenes. A scene whose bin is empty has an empty list.
pub data Answers { scenes: Map<SceneNumber, List<Item>> }

pub fn Answers.item_count(self) -> Int {
  claim result == @scenes.entry_list().sum(entry => entry.value.size)

  var count = 0
  for _, items in @scenes { count += items.size }
  count
}

// An item's scene, and its position in that scene's list.
pub type ItemId = (SceneNumber, Size)

fn fits(item: Item, prediction: Prediction, least: MinOverlap) -> Bool {
  item.label == prediction.label and overlap(item.box, prediction.box).reaches(least)
}

fn is_closer(item: Item, other: Item, prediction: Prediction) -> Bool {
  overlap(item.box, prediction.box).exceeds(overlap(other.box, prediction.box))
}

// Returns the position of the item that this prediction overlaps most, among those that it fits.
// If several tie, it's the first.
fn closest_item(items: [Item], prediction: Prediction, least: MinOverlap) -> Size? {
  claim (result is none) == every item in items { not fits(item, prediction, least) }
  claim if result is some(at) { at < items.size and fits(items[at], prediction, least) }
  claim if result is some(at) {
    every item in items {
      if fits(item, prediction, least) { not is_closer(item, items[at], prediction) }
    }
  }

  var closest: Size? = none
  for at, item in items {
    if not fits(item, prediction, least) { continue }
    if closest is some(best) and not is_closer(item, items[best], prediction) { continue }
    closest = at
  }

  closest
}

// The item that a prediction is aimed at, which doesn't depend on any other prediction.
pub fn target(answers: Answers, prediction: Prediction, least: MinOverlap) -> ItemId? {
  items = try answers.scenes.get(prediction.scene)
  (prediction.scene, try closest_item(items, prediction, least))
}

// A prediction is aimed at an item whenever one in its scene fits, and none that fits is closer.
pub proof fn target_is_closest(answers: Answers, prediction: Prediction, least: MinOverlap) {
  claim if answers.scenes.get(prediction.scene) is some(items) {
    every item in items {
      if fits(item, prediction, least) {
        target(answers, prediction, least) is some((_, at))
          and at < items.size
          and not is_closer(item, items[at], prediction)
      }
    }
  }
}

// Keeps each target only where it first appears.
fn without_duplicates(targets: [ItemId?]) -> List<ItemId?> {
  claim result.size == targets.size
  claim every i in 0..targets.size {
    result[i] == if targets[..i].has(targets[i]) { none } else { targets[i] }
  }

  var taken = Set<ItemId>(), matches = List<ItemId?>()
  for at, aimed_at in targets {
    invariant matches.size == at
    invariant every id: ItemId { taken.has(id) == targets[..at].has(id) }

    if aimed_at is some(id) and not taken.has(id) {
      taken.add(id)
      matches.push(id)
    } else {
      matches.push(none)
    }
  }

  matches
}

// Returns the item that each prediction found, or none for a false alarm. The most confident
// predictions have to come first, since an item goes to the first that's aimed at it.
pub fn match_items(answers: Answers, ranked: [Prediction], least: MinOverlap) -> List<ItemId?> {
  proved require is_ranked(ranked)
  claim result.size == ranked.size

  // No item is credited twice.
  claim every later in 0..ranked.size {
    every earlier in 0..later { result[later] is none or result[later] != result[earlier] }
  }

  // A box that's repeated is a false alarm, however many items lie under it.
  claim every later in 0..ranked.size {
    every earlier in 0..later {
      if is_repeat(ranked[later], ranked[earlier]) { result[later] is none }
    }
  }

  // A prediction is credited only with an item in its own scene that it fits.
  claim every i in 0..ranked.size {
    if result[i] is some((scene, at)) {
      scene == ranked[i].scene
        and answers.scenes.get(scene) is some(items)
        and at < items.size
        and fits(items[at], ranked[i], least)
    }
  }

  // Every item that a prediction is aimed at is credited to it, or to one ranked above it.
  claim every i in 0..ranked.size {
    if target(answers, ranked[i], least) is some(id) { result[..i + 1].has(id) }
  }

  // A prediction is credited with no item but the one that it's aimed at.
  claim every i in 0..ranked.size {
    result[i] is none or result[i] == target(answers, ranked[i], least)
  }

  // The one that gets an item is at least as confident as any other that's aimed at it.
  claim every winner in 0..ranked.size {
    every rival in 0..ranked.size {
      if result[winner] is not none and result[winner] == target(answers, ranked[rival], least) {
        ranked[winner].confidence >= ranked[rival].confidence
      }
    }
  }

  without_duplicates(ranked.map(prediction => target(answers, prediction, least)))
}

// Equal answers may still hold their scenes in different orders, which makes no difference.
pub proof fn equal_answers_match_alike(
  a: Answers,
  b: Answers,
  ranked: [Prediction],
  least: MinOverlap,
) {
  require a == b and is_ranked(ranked)
  claim match_items(a, ranked, least) == match_items(b, ranked, least)
  claim a.item_count() == b.item_count()

  permutation_of_equal_maps(a.scenes, b.scenes)
  prove ranked.map(prediction => target(a, prediction, least))
    == ranked.map(prediction => target(b, prediction, least))
}

spec fn is_repeat(a: Prediction, b: Prediction) -> Bool {
  a.scene == b.scene and a.label == b.label and a.box == b.box
}

pub spec fn is_ranked(predictions: [Prediction]) -> Bool {
  every later in 0..predictions.size {
    every earlier in 0..later {
      predictions[earlier].confidence >= predictions[later].confidence
    }
  }
}
