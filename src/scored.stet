// A score that comes with what it was worked out from. Scoring is too slow to be part of a change
// to the store, so the change is given one of these, and can tell whether it's the score it wants.
import ./boxes { MinOverlap }
import ./matching { Answers, Prediction }
import ./scoring { Score }

pub type Scored {
  answers: Frozen<Answers>,
  least: MinOverlap,
  pub readonly predictions: Frozen<List<Prediction>>,
  score: Score,
}
  claim scoring.score(@answers, @predictions, @least) returns _
  claim is_score_of(@score, @answers, @predictions, @least)

pub spec fn is_score_of(
  score: Score,
  answers: Answers,
  predictions: [Prediction],
  least: MinOverlap,
) -> Bool {
  if scoring.score(answers, predictions, least) returns worked_out { score == worked_out }
}

pub fn Scored.new(
  answers: Frozen<Answers>,
  predictions: Frozen<List<Prediction>>,
  least: MinOverlap,
) -> Scored {
  Scored { answers, least, predictions, score: scoring.score(answers, predictions, least) }
}

// Returns the score, unless it was worked out against other answers or at another overlap.
pub fn Scored.against(self, answers: Answers, least: MinOverlap) -> Score? {
  claim (result is not none) == (answers == @answers.value and least == @least)
  claim if result is some(score) { is_score_of(score, answers, @predictions, least) }

  proof if answers == @answers.value {
    scoring.equal_answers_score_alike(answers, @answers, @predictions, least)
  }

  if answers == @answers.value and least == @least { @score } else { none }
}
