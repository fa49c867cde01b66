// Years and blends for tests to use and change.
import random
import ./blend { Blend }
import ./models { Model }
import ./shares { Locks, Percent, Shares }
import ./year { Day, Reading, Temperature, Year }

// Every day's high is 10°, and at every lead each model is wrong by its own one of `errors`.
pub fn steady_year(length: Size, errors: [Int; 5]) -> Year {
  var forecasts: [Temperature?; 5] = [none; 5]
  for i, error in errors { forecasts[i] = 100 + error }
  Year {
    days: List.filled(length, Day { reading: Reading { high: 100 }, forecasts: [forecasts; 6] }),
  }
}

// A year that's full of gaps and late readings.
pub fn ragged_year(length: Size, seed: u32) -> Year {
  var rng = random.new(seed), days = List<Day>()
  for _ in 0..length {
    var forecasts: [[Temperature?; 5]; 6] = [[none; 5]; 6]
    for lead in 0..6 {
      for model in 0..5 {
        if rng.chance(0.6) { forecasts[lead][model] = rng.below(400) - 150 }
      }
    }

    reading = Reading { high: rng.below(400) - 200, days_late: max(0, rng.below(12) - 6) }
    days.push(Day { reading: if rng.chance(0.9) { reading } else { none }, forecasts })
  }

  Year { days }
}

// What a student did to the sliders and switches. Generated shares would seldom add up to 100.
pub data Choices {
  near: List<(Model, Percent)>,
  distant: List<(Model, Percent)>,
  removes_bias: [Bool; 5],
}

pub fn Choices.blend(self) -> Blend {
  Blend { near: shares_after(@near), distant: shares_after(@distant), removes_bias: @removes_bias }
}

fn shares_after(moves: [(Model, Percent)]) -> Shares {
  var shares = Shares.only(:cirrus)
  for (model, share) in moves { shares = shares.moved(model, share) }
  shares
}

pub fn locks_on(models: [Model]) -> Locks {
  var are_on = [false; 5]
  for model in models { are_on[Int(model)] = true }
  Locks { are_on }
}
