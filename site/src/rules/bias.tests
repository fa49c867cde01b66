import ./fixtures { steady_year }
import ./year { Reading }

test "the bias is the mean error of this model at this lead" {
  var year = steady_year(40, [10, -20, 0, 0, 0])
  year.days[30].forecasts[1][0] = 110 + 56
  expect recent_bias(year, :atlas, 2, 35) == 12
  expect recent_bias(year, :atlas, 1, 35) == 10
  expect recent_bias(year, :boreal, 2, 35) == -20
}

test "the window is the 28 days that end with the day of issue" {
  var year = steady_year(80, [0; 5])
  year.days[30].reading = Reading { high: 100 - 280 }
  expect [29, 30, 57, 58].map(issued => recent_bias(year, :atlas, 3, issued)) == [0, 10, 10, 0]
}

test "a late reading only counts once it has arrived" {
  var year = steady_year(80, [0; 5])
  year.days[30].reading = Reading { high: 100 - 280, days_late: 3 }
  expect [32, 33].map(issued => recent_bias(year, :atlas, 1, issued)) == [0, 10]
}

test "a day with no forecast or no reading isn't counted as a perfect one" {
  var year = steady_year(28, [30; 5])
  for day in 0..10 { year.days[day].reading = none }
  for day in 10..20 { year.days[day].forecasts[0][0] = none }
  expect known_errors(year, :atlas, 1, 27) == List.filled(8, 30)
  expect recent_bias(year, :atlas, 1, 27) == 30
}

test "nothing is corrected until there are five errors to go on" {
  year = steady_year(28, [30; 5])
  expect [-6, 3, 4].map(issued => recent_bias(year, :atlas, 6, issued)) == [0, 0, 30]
}
