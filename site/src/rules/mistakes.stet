// Whether two forecasters tend to be wrong in the same way.
import ./blend { Blend }
import ./contest { Contest, Scope, Trial }
import ./models { Model, Range }
import ./year { Tenths }

// Two forecasters' misses, over the trials in which both gave a forecast.
pub data Misses { pairs: List<(Tenths, Tenths)> }

// The model's own miss, after any correction that `blend` gives it.
fn own_miss(trial: Trial, model: Model, blend: Blend) -> Tenths? {
  (try trial.briefing.panel.value(model, blend)) - trial.high
}

pub fn Misses.between(contest: Contest, blend: Blend, range: Range, a: Model, b: Model) -> Misses {
  pairs = contest.trials.filter_map(trial => {
    if not Scope { range }.covers(trial) { return none }
    some((try own_miss(trial, a, blend), try own_miss(trial, b, blend)))
  })

  Misses { pairs }
}

// Pairs a model's misses with those that the blend would have without it.
pub fn Misses.against_rest(contest: Contest, blend: Blend, range: Range, model: Model) -> Misses {
  rest = blend.moved(range, model, 0)
  pairs = contest.trials.filter_map(trial => {
    if not Scope { range }.covers(trial) { return none }
    some((try own_miss(trial, model, blend), trial.briefing.panel.mix(rest, range) - trial.high))
  })

  Misses { pairs }
}

// Pearson's correlation. It's 0 if either forecaster's misses never vary.
pub fn Misses.correlation(self) -> F64 {
  var sum_a = 0, sum_b = 0, squares_a = 0, squares_b = 0, products = 0
  for (a, b) in @pairs {
    sum_a += a
    sum_b += b
    squares_a += a * a
    squares_b += b * b
    products += a * b
  }

  count = @pairs.size
  spreads = F64(count * squares_a - sum_a * sum_a) * F64(count * squares_b - sum_b * sum_b)
  if spreads == 0.0 { 0.0 } else { F64(count * products - sum_a * sum_b) / spreads.sqrt() }
}

// How often one was too warm while the other was too cold, in percent.
pub fn Misses.percent_opposed(self) -> F64 {
  100.0 * F64(@pairs.count(((a, b)) => a * b < 0)) / F64(@pairs.size)
}

// A forecaster's misses can be drawn as an arrow whose length is its error. These are two such
// arrows from one point, at the angle that makes every mix of the two lie on the line between their
// tips. The first points along the x axis.
pub data Arrows { first: F64, second_x: F64, second_y: F64 }

pub fn Misses.arrows(self) -> Arrows {
  scale = 100.0 * F64(@pairs.size)
  first = (F64(@pairs.sum(((a, _)) => a * a)) / scale).sqrt()
  second_squared = F64(@pairs.sum(((_, b)) => b * b)) / scale
  second_x = F64(@pairs.sum(((a, b)) => a * b)) / scale / first
  Arrows { first, second_x, second_y: max(0.0, second_squared - second_x * second_x).sqrt() }
}

pub fn Arrows.second(self) -> F64 { @second_x.hypot(@second_y) }

// The tip of the arrow for a mix in which the second forecaster has `share`, from 0 to 1.
pub fn Arrows.tip(self, share: F64) -> (F64, F64) {
  (@first + share * (@second_x - @first), share * @second_y)
}

pub fn Arrows.error(self, share: F64) -> F64 {
  (x, y) = @tip(share)
  x.hypot(y)
}

// The second forecaster's share in the mix that has the shortest arrow.
pub fn Arrows.best_share(self) -> F64 {
  across = @first - @second_x
  gap_squared = across * across + @second_y * @second_y
  if gap_squared == 0.0 { 0.0 } else { (@first * across / gap_squared).clamp(0.0, 1.0) }
}
