// Three things to aim for, from easiest to hardest.
import ./contest { Score }

// The best blends that we've found gain about 13% on the plain average.
const target_gain = 12

pub type Goal = best_model | average | target

pub fn Goal.label(self) -> Text {
  match self {
    :best_model => "Beat the best model"
    :average => "Beat the plain average"
    :target => "Beat it by {target_gain}%"
  }
}

pub table hint(goal: Goal) -> Str {
  :best_model => "Atlas is the best model and Elder is the worst. Try giving Elder about a fifth anyway."
  :average    => "The average is tough. Near and distant days want different models, so tune each column."
  :target     => "Only some models have a bias that's worth removing. Those may then earn a larger share."
}

pub fn Goal.is_met(self, score: Score, best_model: Score, average: Score) -> Bool {
  match self {
    :best_model => score.squares < best_model.squares
    :average => score.squares < average.squares
    :target => score.squares * 100 * 100 <= average.squares * (100 - target_gain).pow(2)
  }
}

test "a tie beats nobody, and the target is a gain in error and not in its square" {
  (best_model, average) = (Score { count: 1, squares: 20_000 }, Score { count: 1, squares: 10_000 })
  met = [20_000, 19_999, 10_000, 9_999, 7_745, 7_744].map(squares => {
    Goal.all.count(goal => goal.is_met(Score { count: 1, squares }, best_model, average))
  })

  expect met == [0, 1, 1, 2, 2, 3]
}
