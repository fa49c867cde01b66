import ./fixtures { ragged_year, steady_year }
import ./plain_model { plain_fit, scored_rows, tuning_rows }
import ./year { Reading, Year }

expect shares_in_tens().size == 1001

fn near_fit(year: Year, cutoff: Size) -> List<Int> {
  fitted_blends(Contest(year), [false; 5], [cutoff])[0].near.percents
}

test "a tie goes to the most Atlas, then Boreal, Cirrus and Dynamo" {
  expect near_fit(steady_year(8, [0, 0, 0, 0, 0]), 7) == [100, 0, 0, 0, 0]
  expect near_fit(steady_year(8, [90, 0, 0, 0, 0]), 7) == [0, 100, 0, 0, 0]
  expect near_fit(steady_year(8, [90, 90, 0, 0, 0]), 7) == [0, 0, 100, 0, 0]
  expect near_fit(steady_year(8, [90, 90, 90, 0, 0]), 7) == [0, 0, 0, 100, 0]
  expect near_fit(steady_year(8, [30, 30, 0, -70, -70]), 7) == [70, 0, 0, 30, 0]
}

test "with no tuning days, everything ties" {
  expect near_fit(steady_year(8, [90, 0, 0, 0, 0]), 5) == [100, 0, 0, 0, 0]
}

test "each cutoff's fit matches a plain search" (seed: u32, switches: [Bool; 5]) {
  year = ragged_year(22, seed)
  rows = scored_rows(year)
  expect fitted_blends(Contest(year), switches, [10, 18])
    == [10, 18].map(cutoff => plain_fit(tuning_rows(year, rows, cutoff), switches))
}

test "nothing that's reported or issued after the cutoff changes the fit" (
  seed: u32,
  switches: [Bool; 5],
) {
  cutoff = 16
  year = ragged_year(24, seed)
  var other = ragged_year(30, seed +% 1)
  for at, day in year.days {
    if day.reading is some(reading) and at + reading.days_late <= cutoff {
      other.days[at].reading = reading
    } else {
      other.days[at].reading = Reading { high: 900, days_late: max(0, cutoff + 1 - at) }
    }

    for lead in 1..=6 {
      if at - lead <= cutoff { other.days[at].forecasts[lead - 1] = day.forecasts[lead - 1] }
    }
  }

  expect fitted_blends(Contest(other), switches, [cutoff, 29])[0]
    == fitted_blends(Contest(year), switches, [cutoff])[0]
}
