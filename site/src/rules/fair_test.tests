import ./fixtures { Choices, ragged_year, steady_year }
import ./models { Model }
import ./plain_model { blend_squares, date_of, days_won_by, scored_rows, test_rows, tuning_rows }

test "each cutoff is the last day of its month, from January to November" {
  expect tuning_months.size == 11
  for i, month in tuning_months {
    next = date_of(cutoff_after(month) + 1)
    expect next.month == i + 2 and next.day == 1
  }
}

test "a day is won by its six misses together, and not by a tie or before the test" {
  var year = steady_year(15, [10; 5])
  year.days[6].forecasts[0][0] = 100
  year.days[11].forecasts[0][0] = 100
  year.days[12].forecasts[0][0] = 100

  // Atlas is the closer at five leads, and loses the day at the sixth.
  for at in 0..6 {
    year.days[13].forecasts[at][0] = if at < 5 { 100 } else { 200 }
  }

  expect Outcome(Contest(year), :model(:atlas), 6).days_won == 1
  expect Outcome(Contest(year), :average, 6).days_won == 0
}

test "only the test days decide the places, and equal sums share one" {
  var year = steady_year(14, [0, 10, 20, 30, 40])
  for day in 12..14 { year.days[day].forecasts = [[140, 120, 110, 90, 130]; 6] }
  contest = Contest(year)
  rows = test_day_placings(Model.all.map(model => Outcome(contest, :model(model), 6)))
  expect rows.map(row => "{row.place} {row.entry.rival.label()}")
    == ["1 Cirrus", "1 Dynamo", "3 Boreal", "4 Elder", "5 Atlas"]
}

test "an outcome matches the plain version" (seed: u32, choices: Choices, day: u8) {
  (year, blend, cutoff) = (ragged_year(45, seed), choices.blend(), Int(day) % 50)
  rows = scored_rows(year)
  (before, after) = (tuning_rows(year, rows, cutoff), test_rows(rows, cutoff))
  expect Outcome(Contest(year), :fitted(blend), cutoff) == Outcome {
    rival: :fitted(blend),
    tuning: Score { count: before.size, squares: blend_squares(before, blend) },
    test: Score { count: after.size, squares: blend_squares(after, blend) },
    days_won: days_won_by(after, row => row.blended(blend)),
  }
}
