// How a blend is divided among the models, and what moving one slider does to the rest.
import ./models { Model, model_count }

pub type Percent = Int where 0 <= it <= 100

// A percentage for each model, in the order of `Model.all`.
pub data Shares { percents: List<Int> }
  where percents.size == model_count and percents.all(it => it >= 0) and percents.sum() == 100

pub fn Shares.equal() -> Shares {
  claim every model: Model { result.of(model) == 20 }

  Shares { percents: [20, 20, 20, 20, 20] }
}

pub fn Shares.only(model: Model) -> Shares { Shares.equal().moved(model, 100) }

pub fn Shares.of(self, model: Model) -> Percent { @percents[Int(model)] }

// Gives `model` this share. The others divide the rest in the proportions that they had, or equally
// if they all had nothing.
pub fn Shares.moved(self, model: Model, share: Percent) -> Shares {
  spec had = 100 - @of(model)
  spec left = 100 - share

  // Shares are checked as they're made, so this says that the new ones always add up to 100.
  claim never panics
  claim result.of(model) == share
  claim if share == @of(model) { result == self }

  // Each of the others is less than one point from its exact proportion.
  claim every other: Model {
    if other != model and had > 0 { -had < result.of(other) * had - @of(other) * left < had }
  }

  claim every other: Model {
    if other != model and had == 0 { -4 < result.of(other) * 4 - left < 4 }
  }

  var weights = if @of(model) == 100 { List.filled(model_count, 1) } else { @percents }
  weights[Int(model)] = 0
  var percents = divide(100 - share, weights)
  percents[Int(model)] = share
  prove percents.all(it => 0 <= it <= 100) and percents.sum() == 100
  Shares { percents }
}

// Divides `total` into whole numbers. What's lost by rounding one part is carried to the next.
fn divide(total: Percent, weights: [Int]) -> List<Int> {
  spec whole_weight = weights.sum()
  proved require whole_weight > 0
    and weights.size == model_count
    and weights.all(it => 0 <= it <= 100)
  claim result.size == weights.size and result.sum() == total
  claim every i, part in result {
    part >= 0 and -whole_weight < part * whole_weight - weights[i] * total < whole_weight
  }

  whole = weights.sum()
  var parts = List<Int>(), carry = whole / 2
  for at, weight in weights {
    invariant 0 <= carry < whole
    invariant parts.sum() * whole + carry == total * weights[..at].sum() + whole / 2

    due = total * weight + carry
    parts.push(due / whole)
    carry = due % whole
  }

  parts
}
