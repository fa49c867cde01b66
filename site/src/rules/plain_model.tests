// Checks the whole scoring against a slow, plain version that shares no code with it, on years that
// are full of gaps and late readings.
import random
import ./blend { Blend }
import ./contest { Contest }
import ./models { Model }
import ./shares { Percent, Shares }
import ./year { Day, Reading, Temperature, Year }

fn ragged_year(seed: u32) -> Year {
  var rng = random.new(seed), days = List<Day>()
  for _ in 0..45 {
    var forecasts: [[Temperature?; 5]; 6] = [[none; 5]; 6]
    for lead in 0..6 {
      for model in 0..5 {
        if rng.chance(0.6) { forecasts[lead][model] = rng.below(400) - 150 }
      }
    }

    reading = Reading { high: rng.below(400) - 200, days_late: max(0, rng.below(12) - 6) }
    days.push(Day { reading: if rng.chance(0.9) { reading } else { none }, forecasts })
  }

  Year { days }
}

fn rounded(total: Int, count: Int) -> Int {
  (F64(total) / F64(count) + 0.5).floor().to_int_clamped()
}

// Each day whose reading had arrived, with its high.
fn arrivals(year: Year, today: Int) -> List<(Int, Int)> {
  var arrived = List<(Int, Int)>()
  for at, day in year.days {
    if day.reading is some(reading) and at + reading.days_late <= today {
      arrived.push((at, reading.high))
    }
  }

  arrived
}

fn plain_bias(year: Year, model: Int, lead: Int, today: Int) -> Int {
  recent = arrivals(year, today).filter(((at, _)) => today - at < 28)
  errors = recent.filter_map(
    ((at, high)) => year.days[at].forecasts[lead - 1][model].map(it => Int(it) - high)
  )
  if errors.size >= 5 { rounded(errors.sum(), errors.size) } else { 0 }
}

fn plain_forecast(year: Year, blend: Blend, day: Int, lead: Int) -> Int? {
  percents = if lead < 4 { blend.near.percents } else { blend.distant.percents }
  var ran = List<(Int, Int)>()
  for model, given in year.days[day].forecasts[lead - 1] {
    forecast = given else continue
    bias = if blend.removes_bias[model] { plain_bias(year, model, lead, day - lead) } else { 0 }
    ran.push((percents[model], Int(forecast) - bias))
  }

  if ran.is_empty() { return none }
  kept = ran.sum(it => it.0)
  if kept == 0 {
    rounded(ran.sum(it => it.1), ran.size)
  } else {
    rounded(ran.sum(it => it.0 * it.1), kept)
  }
}

fn shares_after(moves: [(Model, Percent)]) -> Shares {
  var shares = Shares.only(:cirrus)
  for (model, share) in moves { shares = shares.moved(model, share) }
  shares
}

test "scores match a plain version" (
  seed: u32,
  near: List<(Model, Percent)>,
  distant: List<(Model, Percent)>,
  removes_bias: [Bool; 5],
) {
  year = ragged_year(seed)
  blend = Blend { near: shares_after(near), distant: shares_after(distant), removes_bias }
  var count = 0, blend_squares = 0, persistence_squares = 0
  for day in 0..year.days.size {
    high: Int = year.days[day].reading?.high else continue
    leads = [1, 2, 3, 4, 5, 6]
    mixed = leads.filter_map(lead => plain_forecast(year, blend, day, lead))
    repeated = leads.filter_map(lead => arrivals(year, Int(day) - lead).last().map(it => it.1))
    if mixed.size < 6 or repeated.size < 6 { continue }
    count += 6
    blend_squares += mixed.sum(forecast => (forecast - high).pow(2))
    persistence_squares += repeated.sum(forecast => (forecast - high).pow(2))
  }

  contest = Contest(year)
  (scored, persistence) = (contest.score(:blend(blend)), contest.score(:persistence))
  expect count > 0 and scored.count == count and persistence.count == count
  expect scored.squares == blend_squares and persistence.squares == persistence_squares
}
