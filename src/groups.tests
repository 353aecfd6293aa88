import random
import ./boxes { Rect }
import ./matching { Item }
import ./model { Guess, Spot, answers_of, entry_of }

const box = Rect { left: 0, top: 0, right: 10, bottom: 10 }

// Each full scene has one item.
fn bins(full: [u16], empty: [u16] = []) -> Answers {
  var scenes = Map.of(empty, scene => (scene, List<Item>()))
  for scene in full { scenes[scene] = [Item { label: 0, box }] }
  Answers { scenes }
}

fn finding(scenes: [u16]) -> List<Prediction> {
  scenes.map(scene => Prediction { confidence: 1, scene, label: 0, box })
}

test "scenes are dealt in order, whatever the gaps, and empty bins take their turn" {
  groups = deal(bins([40, 22, 30, 3], empty: [1, 4, 5, 6, 10, 11, 20, 21]))
  expect groups.map(group => group.scenes.keys().map(scene => "{scene}").join(" ")).join(", ")
    == "1 30, 3 40, 4, 5, 6, 10, 11, 20, 21, 22"
}

test "a group with no items is a tie, even if one entry has false alarms there" {
  expect compare(bins([0, 1, 2], empty: [3]), finding([0, 1]), finding([1, 2, 3]), 0.5)
    == Tally { wins: 1, losses: 1, ties: 8 }
}

test "scores that differ only beyond six places tie" {
  // These score 1/2,000 and 1/2,001, which are both 0.000500.
  (entry, rival) = (finding(List.filled(2_000, u16(0))), finding(List.filled(2_001, u16(0))))
  expect compare(bins([0]), entry, rival, 0.5).ties == 10
}

test "a verdict takes nine of the ten groups" {
  expect Tally { wins: 9, losses: 1, ties: 0 }.verdict() == :better
  expect Tally { wins: 1, losses: 9, ties: 0 }.verdict() == :worse
  expect Tally { wins: 8, losses: 0, ties: 2 }.verdict() == :unclear
  expect Tally { wins: 0, losses: 8, ties: 2 }.verdict() == :unclear
}

test "swapping two entries swaps the wins and losses, even if both are shuffled" (
  truth: List<Spot>,
  guesses: (List<Guess>, List<Guess>),
  seed: u64,
) {
  var entry = entry_of(guesses.0), rival = entry_of(guesses.1), rng = random.new(seed)
  Tally { wins, losses, ties } = compare(answers_of(truth), entry, rival, 0.3)
  rng.shuffle(edit entry)
  rng.shuffle(edit rival)
  expect compare(answers_of(truth), rival, entry, 0.3) == Tally { wins: losses, losses: wins, ties }
}
