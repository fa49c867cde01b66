import ./fixtures { steady_year }
import ./year { Reading }

test "a day that isn't scored keeps its forecast, but has no miss" {
  var year = steady_year(9, [10, 0, 0, 0, 0])
  year.days[7].reading = none
  entries = diary(year, Contest(year), 2)
  atlas = Blend.alone(:atlas)
  expect [1, 2, 6, 7].map(day => entries[day].forecast(atlas)) == [none, 110, 110, 110]
  expect [1, 2, 6, 7].map(day => entries[day].miss(atlas)) == [none, none, 10, none]
}

test "a day that's left out has a reason" {
  var year = steady_year(9, [0; 5])
  year.days[7].reading = none
  year.days[8].forecasts[5] = [none; 5]
  reasons = diary(year, Contest(year), 1)[5..].map(entry => entry.exclusion(year))
  expect reasons == [:too_early, none, :no_reading, :no_model]
}

test "a reading had arrived, was on its way, was lost or was yet to happen" {
  var year = steady_year(9, [0; 5])
  year.days[1].reading = none
  for day in 2..4 { year.days[day].reading = Reading { high: 100, days_late: 1 } }
  expect evidence_for(year, 4, 1)
    == [(0, :arrived), (1, :lost), (2, :arrived), (3, :late), (4, :future)]
  expect evidence_for(year, 0, 6) == [(0, :future)]
}

test "the search for a day goes round the year" {
  year = steady_year(9, [0; 5])
  entries = diary(year, Contest(year), 1)
  expect [2, 3, 8].map(day => next_day(entries, day, entry => entry.day % 5 == 3)) == [3, 8, 3]
  expect next_day(entries, 0, _ => false) is none
}
