// Whether two forecasters tend to be wrong in the same way.
import ./blend { Blend }
import ./contest { Contest, Scope, Trial }
import ./models { Model, Range }
import ./year { Tenths }

// Two forecasters' misses, over the trials in which both gave a forecast.
pub data Misses { pairs: List<(Tenths, Tenths)> }

// The model's own miss, after any correction that `blend` gives it.
fn own_miss(trial: Trial, model: Model, blend: Blend) -> Tenths? {
  (try trial.briefing.panel.value(model, blend)) - trial.high
}

pub fn Misses.between(contest: Contest, blend: Blend, range: Range, a: Model, b: Model) -> Misses {
  pairs = contest.trials.filter_map(trial => {
    if not Scope { range }.covers(trial) { return none }
    some((try own_miss(trial, a, blend), try own_miss(trial, b, blend)))
  })

  Misses { pairs }
}

// Pairs a model's misses with those that the blend would have without it.
pub fn Misses.against_rest(contest: Contest, blend: Blend, range: Range, model: Model) -> Misses {
  rest = blend.with_shares(range, blend.shares(range).moved(model, 0))
  pairs = contest.trials.filter_map(trial => {
    if not Scope { range }.covers(trial) { return none }
    some((try own_miss(trial, model, blend), trial.briefing.panel.mix(rest, range) - trial.high))
  })

  Misses { pairs }
}

// Pearson's correlation. It's 0 if either forecaster's misses never vary.
pub fn Misses.correlation(self) -> F64 {
  var sum_a = 0, sum_b = 0, squares_a = 0, squares_b = 0, products = 0
  for (a, b) in @pairs {
    sum_a += a
    sum_b += b
    squares_a += a * a
    squares_b += b * b
    products += a * b
  }

  count = @pairs.size
  spreads = F64(count * squares_a - sum_a * sum_a) * F64(count * squares_b - sum_b * sum_b)
  if spreads == 0.0 { 0.0 } else { F64(count * products - sum_a * sum_b) / spreads.sqrt() }
}
