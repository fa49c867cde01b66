// How a blend is divided among the models, and what moving one slider does to the rest.
import ./models { Model, model_count }

pub type Percent = Int where 0 <= it <= 100

// A percentage for each model, in the order of `Model.all`.
pub data Shares { percents: List<Int> }
  where percents.size == model_count and percents.all(it => it >= 0) and percents.sum() == 100

pub fn Shares.equal() -> Shares {
  claim every model: Model { result.of(model) == 20 }

  Shares { percents: [20, 20, 20, 20, 20] }
}

pub fn Shares.only(model: Model) -> Shares { Shares.equal().moved(model, 100) }

pub fn Shares.of(self, model: Model) -> Percent { @percents[Int(model)] }

// Which of one range's shares are locked, in the order of `Model.all`.
pub data Locks { are_on: [Bool; model_count] }

pub const no_locks = Locks { are_on: [false; model_count] }

pub fn Locks.has(self, model: Model) -> Bool { @are_on[Int(model)] }

// What the locked shares leave for the rest.
fn Shares.room(self, locks: Locks) -> Percent {
  Model.all.sum(model => if locks.has(model) { 0 } else { @of(model) })
}

// Where a slider stops on its way to `wanted`. It can't move without another that can give way.
pub fn Shares.reached(self, model: Model, wanted: Percent, locks: Locks) -> Percent {
  spec locked = Model.all.sum(other => if locks.are_on[Int(other)] { @of(other) } else { 0 })
  spec is_free = not locks.are_on[Int(model)] and locks.are_on.count(is_on => is_on) < 4
  claim result == if is_free { min(wanted, 100 - locked) } else { @of(model) }
  claim if locks == no_locks { result == wanted }

  if locks.has(model) or Model.all.all(other => other == model or locks.has(other)) {
    return @of(model)
  }

  min(wanted, @room(locks))
}

// Moves `model`'s slider toward `wanted`. The other unlocked models divide what's left in the
// proportions that they had, or equally if they all had nothing.
pub fn Shares.moved(self, model: Model, wanted: Percent, locks: Locks = no_locks) -> Shares {
  spec locked = Model.all.sum(other => if locks.are_on[Int(other)] { @of(other) } else { 0 })
  spec had = 100 - locked - @of(model)
  spec left = 100 - locked - @reached(model, wanted, locks)
  spec takers = Model.all.count(other => other != model and not locks.are_on[Int(other)])

  // Shares are checked as they're made, so this says that the new ones always add up to 100.
  claim never panics
  claim result.of(model) == @reached(model, wanted, locks)
  claim if result.of(model) == @of(model) { result == self }
  claim every other: Model {
    if locks.are_on[Int(other)] { result.of(other) == @of(other) }
  }

  // Each of the other unlocked shares is less than one point from its exact proportion.
  claim every other: Model {
    if other != model and not locks.are_on[Int(other)] and had > 0 {
      -had < result.of(other) * had - @of(other) * left < had
    }
  }

  claim every other: Model {
    if other != model and not locks.are_on[Int(other)] and had == 0 and not locks.has(model) {
      -takers < result.of(other) * takers - left < takers
    }
  }

  share = @reached(model, wanted, locks)
  prove @room(locks) == 100 - locked
  prove every other: Model {
    if other != model and not locks.has(other) and not locks.has(model) {
      takers > 0 and @of(other) <= had
    }
  }

  if share == @of(model) { return self }

  weights = @proportions(model, locks)
  parts = divide(@room(locks) - share, weights)

  @handed_out(model, share, locks, parts)
}

// How much each model counts for when it gives way to `model`.
fn Shares.proportions(self, model: Model, locks: Locks) -> List<Int> {
  spec had = @room(locks) - @of(model)
  spec takers = Model.all.count(other => other != model and not locks.are_on[Int(other)])
  proved require not locks.has(model)
  claim result.size == model_count and result.all(it => 0 <= it <= 100)
  claim result.sum() == if had == 0 { takers } else { had }
  claim every other: Model {
    result[Int(other)]
      == if other == model or locks.has(other) { 0 } else if had == 0 { 1 } else { @of(other) }
  }

  has_it_all = @of(model) == @room(locks)
  Model.all.map(other => {
    if other == model or locks.has(other) { 0 } else if has_it_all { 1 } else { @of(other) }
  })
}

// Gives `model` its share, and each other unlocked model its part.
fn Shares.handed_out(self, model: Model, share: Percent, locks: Locks, parts: [Int]) -> Shares {
  proved require not locks.has(model) and parts.size == model_count
  proved require parts.all(it => it >= 0) and parts.sum() == @room(locks) - share
  proved require every other: Model {
    if other == model or locks.has(other) { parts[Int(other)] == 0 }
  }

  claim never panics
  claim every other: Model {
    result.of(other)
      == if other == model {
        share
      } else if locks.has(other) {
        @of(other)
      } else {
        parts[Int(other)]
      }
  }

  prove parts[0] + parts[1] + parts[2] + parts[3] + parts[4] == parts.sum()
  percents = Model.all.map(other => {
    if other == model { share } else if locks.has(other) { @of(other) } else { parts[Int(other)] }
  })

  prove percents[0] + percents[1] + percents[2] + percents[3] + percents[4] == 100

  prove percents.all(it => 0 <= it <= 100) and percents.sum() == 100
  Shares { percents }
}

// Divides `total` into whole numbers. What's lost by rounding one part is carried to the next.
fn divide(total: Percent, weights: [Int]) -> List<Int> {
  spec whole_weight = weights.sum()
  proved require whole_weight > 0
    and weights.size == model_count
    and weights.all(it => 0 <= it <= 100)
  claim result.size == weights.size and result.sum() == total
  claim every i, part in result {
    part >= 0 and -whole_weight < part * whole_weight - weights[i] * total < whole_weight
  }

  whole = weights.sum()
  var parts = List<Int>(), carry = whole / 2
  for at, weight in weights {
    invariant 0 <= carry < whole
    invariant parts.sum() * whole + carry == total * weights[..at].sum() + whole / 2

    due = total * weight + carry
    parts.push(due / whole)
    carry = due % whole
  }

  parts
}
