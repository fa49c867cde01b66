import ./blend { Blend }
import ./fixtures { steady_year }
import ./models { Model }
import ./year { Reading }

fn alone(model: Model) -> Entrant { :blend(Blend.alone(model)) }

fn days_of(contest: Contest) -> List<Size> { Set.of(contest.trials.map(trial => trial.day)).keys() }

test "a day is left out for everyone if it has no reading, or no model at some lead" {
  var year = steady_year(12, [0; 5])
  year.days[7].reading = none
  year.days[8].forecasts[4] = [none; 5]
  year.days[9].forecasts[4] = [none, none, none, none, 100]
  contest = Contest(year)

  // Persistence has nothing to go on for the six-day forecasts of days 0 to 5.
  expect days_of(contest) == [6, 9, 10, 11]
  expect contest.day_count() == 4 and contest.trials.size == 24
}

test "the error is the root of the mean square" {
  var year = steady_year(7, [0; 5])
  for at, high in [110, 90, 110, 170, 30, 170] { year.days[6].forecasts[at][0] = high }
  contest = Contest(year)
  expect contest.score(alone(:atlas)).error() == 5.0
  expect contest.score(alone(:atlas), scope: Scope { range: :near }).error() == 1.0
  expect contest.score(alone(:atlas), scope: Scope { range: :distant }).error() == 7.0
}

test "a season is scored on its own days" {
  var year = steady_year(69, [10; 5])
  for day in 59..69 { year.days[day].forecasts = [[130; 5]; 6] }
  contest = Contest(year)
  expect contest.day_count(season: :winter) == 53 and contest.day_count(season: :spring) == 10
  expect contest.score(alone(:atlas), scope: Scope { season: :winter }).error() == 1.0
  expect contest.score(alone(:atlas), scope: Scope { season: :spring }).error() == 3.0
}

test "a reading that arrives at the cutoff is for tuning, and a forecast issued then is tested" {
  var year = steady_year(19, [0; 5])
  year.days[7].reading = Reading { high: 100, days_late: 4 }
  year.days[8].reading = Reading { high: 100, days_late: 2 }
  year.days[17].reading = none
  contest = Contest(year)
  days = [Period.tuning(10), :test(10)].map(period => {
    Set.of(contest.trials.filter(it => Scope { period }.covers(it)).map(it => it.day)).keys()
  })

  expect days[0] == [6, 8, 9, 10]
  expect days[1] == [16, 18]
}

expect Score { count: 1, squares: 9 }.gain_over(Score { count: 1, squares: 16 }).is_near(25.0, 1e-9)
