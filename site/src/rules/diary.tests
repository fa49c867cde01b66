import ./fixtures { steady_year }

test "a day that isn't scored keeps its forecast, but has no miss" {
  var year = steady_year(9, [10, 0, 0, 0, 0])
  year.days[7].reading = none
  entries = diary(year, Contest(year), 2)
  atlas = Blend.alone(:atlas)
  expect [1, 2, 6, 7].map(day => entries[day].forecast(atlas)) == [none, 110, 110, 110]
  expect [1, 2, 6, 7].map(day => entries[day].miss(atlas)) == [none, none, 10, none]
}
