// Mixing the models' forecasts of one day into a single forecast.
import json { Json }
import ./models { Model, Range, model_count }
import ./rounding { nearest }
import ./shares { Locks, Percent, Shares, no_locks }
import ./year { Difference, Temperature, Tenths }

// Everything that a student chooses.
pub data Blend { near: Shares, distant: Shares, removes_bias: [Bool; model_count] }
pub Blend is Json

pub fn Blend.uncorrected(shares: Shares) -> Blend {
  Blend { near: shares, distant: shares, removes_bias: [false; model_count] }
}

pub fn Blend.alone(model: Model) -> Blend { Blend.uncorrected(Shares.only(model)) }

pub fn Blend.shares(self, range: Range) -> read Shares {
  match range {
    :near => @near
    :distant => @distant
  }
}

pub fn Blend.with_shares(self, range: Range, shares: Shares) -> Blend {
  claim result.removes_bias == @removes_bias
  claim result.near == if range == :near { shares } else { @near }
  claim result.distant == if range == :distant { shares } else { @distant }

  match range {
    :near => Blend { ..self, near: shares }
    :distant => Blend { ..self, distant: shares }
  }
}

// The blend after one slider has moved, where `locks` are those of its range. The other range and
// the switches stay as they were.
pub fn Blend.moved(
  self,
  range: Range,
  model: Model,
  share: Percent,
  locks: Locks = no_locks,
) -> Blend {
  claim result.removes_bias == @removes_bias
  claim result.near == if range == :near { @near.moved(model, share, locks: locks) } else { @near }
  claim result.distant
    == if range == :distant { @distant.moved(model, share, locks: locks) } else { @distant }

  @with_shares(range, @shares(range).moved(model, share, locks: locks))
}

pub fn Blend.with_equal_shares(self) -> Blend {
  claim result.removes_bias == @removes_bias
  claim result.near.percents == [20; 5] and result.distant.percents == [20; 5]

  Blend { ..self, near: Shares.equal(), distant: Shares.equal() }
}

pub fn Blend.corrects(self, model: Model) -> Bool { @removes_bias[Int(model)] }

pub fn Blend.with_correction(self, model: Model, is_on: Bool) -> Blend {
  claim result.near == @near and result.distant == @distant
  claim every other: Model {
    result.removes_bias[Int(other)]
      == if other == model { is_on } else { @removes_bias[Int(other)] }
  }

  var next = copy self
  next.removes_bias[Int(model)] = is_on
  next
}

// One model's forecast, and its recent bias as that stood when the forecast was issued.
pub data Call { forecast: Temperature, bias: Difference }

// The models' calls for one day at one lead. At least one model ran.
pub data Panel { calls: [Call?; model_count] } where calls.any(call => call is not none)

pub fn Panel.call(self, model: Model) -> Call? { @calls[Int(model)] }

pub fn Panel.has(self, model: Model) -> Bool { @call(model) is not none }

// What `model` brings to this blend, or none if it didn't run.
pub fn Panel.value(self, model: Model, blend: Blend) -> Tenths? {
  claim (result is none) == (@calls[Int(model)] is none)
  claim if @calls[Int(model)] is some(given) {
    result == given.forecast - if blend.removes_bias[Int(model)] { given.bias } else { 0 }
  }

  call = try @call(model)
  if blend.corrects(model) { call.forecast - call.bias } else { call.forecast }
}

// How much each model counts for, as a fraction of the weights' sum.
pub fn Panel.weights(self, shares: Shares) -> [Int; model_count] {
  spec kept = Model.all.sum(model => if @has(model) { shares.of(model) } else { 0 })
  spec freed = 100 - kept
  claim result.sum() > 0 and result.all(weight => 0 <= weight <= 100)
  claim every model: Model {
    if not @has(model) { result[Int(model)] == 0 }
  }

  // A model that ran counts for its own share, plus `share / kept` of the missing models' shares.
  claim every model: Model {
    if @has(model) and kept > 0 {
      result[Int(model)] * 100 * kept
        == (shares.of(model) * kept + shares.of(model) * freed) * result.sum()
    }
  }

  // If none that ran has a share, there's no proportion to go by, so they count equally. To give no
  // forecast instead would let a blend sit out the days that the others are scored on.
  claim every model: Model {
    if @has(model) and kept == 0 { result[Int(model)] == 1 }
  }

  // The weights are the shares themselves, so passing a share on needs no rounding.
  claim every model: Model {
    if @has(model) and kept > 0 { result[Int(model)] == shares.percents[Int(model)] }
  }

  is_stranded = Model.all.all(model => not @has(model) or shares.of(model) == 0)
  var weights = [0; model_count]
  for model in Model.all {
    if @has(model) {
      weights[Int(model)] = if is_stranded { 1 } else { shares.of(model) }
    }
  }

  // Some model ran, so one of the weights isn't zero. Without these steps, the search is long.
  prove weights.all(weight => weight >= 0)
  prove any model: Model { @has(model) }
  prove any model: Model { weights[Int(model)] > 0 }
  weights
}

// The blend's forecast, to the nearest tenth of a degree.
pub fn Panel.mix(self, blend: Blend, range: Range) -> Tenths {
  spec counts = @weights(blend.shares(range))
  spec weighted = Model.all.sum(model => counts[Int(model)] * (@value(model, blend) else 0))
  claim -counts.sum() < 2 * (result * counts.sum() - weighted) <= counts.sum()
  claim never panics
  claim -3000 <= result <= 3000

  weights = @weights(blend.shares(range))
  var total = 0
  for at, model in Model.all {
    invariant -3000 * weights[..at].sum() <= total <= 3000 * weights[..at].sum()

    if @value(model, blend) is some(value) { total += weights[Int(model)] * value }
  }

  prove weights.sum() <= 500

  nearest(total, weights.sum())
}

// A missing model never drags the blend outside what the others said, as it would if it were
// counted as a forecast of zero.
pub proof fn stays_between(panel: Panel, blend: Blend, range: Range, low: Int, high: Int) {
  require every model: Model {
    if panel.value(model, blend) is some(value) { low <= value <= high }
  }

  claim low <= panel.mix(blend, range) <= high

  weights = panel.weights(blend.shares(range))
  values = Model.all.map(model => panel.value(model, blend) else 0)
  weighted_sum_is_between(weights, values, low, high)
  prove Model.all.sum(model => weights[Int(model)] * (panel.value(model, blend) else 0))
    == weighted_sum(weights, values)
}

spec fn weighted_sum(weights: [Int], values: [Int]) -> Int {
  range_list(0, weights.size).sum(i => weights[i] * values[i])
}

proof fn weighted_sum_is_between(weights: [Int], values: [Int], low: Int, high: Int) {
  require weights.size == values.size
  require every i, weight in weights { weight == 0 or (weight > 0 and low <= values[i] <= high) }
  claim weights.sum() * low <= weighted_sum(weights, values) <= weights.sum() * high

  if weights.size > 0 {
    last = weights.size - 1
    weighted_sum_is_between(weights[..last], values[..last], low, high)
  }
}
