// Says whether one entry's lead over another holds across the scenes, by scoring them in groups.
import ./boxes { MinOverlap }
import ./matching { Answers, Prediction }
import ./scoring { score }

const group_count = 10
const clear_majority = 9

pub data Tally { wins: Int, losses: Int, ties: Int }
pub type Verdict = better | worse | unclear

type Outcome = win | loss | tie

pub fn compare(
  answers: Answers,
  entry: [Prediction],
  rival: [Prediction],
  least: MinOverlap,
) -> Tally {
  claim result.wins + result.losses + result.ties == 10

  outcomes = deal(answers).map(group => outcome_in(group, entry, rival, least))
  Tally {
    wins: outcomes.count(it => it == :win),
    losses: outcomes.count(it => it == :loss),
    ties: outcomes.count(it => it == :tie),
  }
}

// Reordering either entry's predictions never changes who wins a group.
pub proof fn order_is_ignored(
  group: Answers,
  entry: [Prediction],
  reordered: [Prediction],
  rival: [Prediction],
  reordered_rival: [Prediction],
  least: MinOverlap,
) {
  require is_permutation(entry, reordered) and is_permutation(rival, reordered_rival)
  claim if outcome_in(group, entry, rival, least) returns one
      and outcome_in(group, reordered, reordered_rival, least) returns other {
    one == other
  }

  if group.item_count() > 0 {
    scoring.order_is_ignored(group, entry, reordered, least)
    scoring.order_is_ignored(group, rival, reordered_rival, least)
  }
}

pub fn Tally.verdict(self) -> Verdict {
  if @wins >= clear_majority {
    :better
  } else if @losses >= clear_majority {
    :worse
  } else {
    :unclear
  }
}

// Scenes are numbered in byte order of name, but the public ones leave gaps in those numbers.
fn deal(answers: Answers) -> List<Answers> {
  var groups = List.filled(group_count, Answers { scenes: Map() })
  for at, scene in answers.scenes.keys().sorted() {
    groups[at % group_count].scenes[scene] = answers.scenes[scene]
  }

  groups
}

fn outcome_in(
  group: Answers,
  entry: [Prediction],
  rival: [Prediction],
  least: MinOverlap,
) -> Outcome {
  if group.item_count() == 0 { return :tie }
  (own, other) = (score(group, entry, least), score(group, rival, least))
  if own > other { :win } else if own < other { :loss } else { :tie }
}
