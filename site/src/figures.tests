// Works out the figures in answers.tests, without the page or its scoring. If the year changes,
// these tests fail with the new figures.
import ./answers
import ./plain_page {
  advice, alone, average, blend_of, by_range, by_season, correlations, day_figures, degrees, error,
  gain, leaderboard, likeness, mean, misses, persistence_error, real_rows, tuned, with_sign,
  workings,
}
import ./rules/blend { Blend }
import ./rules/calendar { Month, Season }
import ./rules/models { Model }
import ./rules/plain_model { Row, arrivals, date_of, days_in, row_for, within }
import ./rules/weather { made_up_year }

// This is what `driving.add_elder` puts on the sliders.
const odd_couple = blend_of([80, 0, 0, 0, 20], [75, 0, 0, 0, 25])

const uncorrected = Blend { ..tuned, removes_bias: [false; 5] }

fn gain_of(rows: [Row], blend: Blend) -> Text { "{with_sign(gain(rows, error(rows, blend)), 1)}%" }

// How far along an axis a value is drawn, in percent.
fn along(value: F64, low: F64, high: F64) -> Text {
  (100.0 * (value - low) / (high - low)).to_fixed(2)
}

test "the figures of the scoreboard and the goals" {
  rows = real_rows()
  expect days_in(rows) == answers.scored_days
  expect Model.all.map(model => degrees(error(rows, alone(model)))) == answers.model_errors
  expect [error(rows, average), persistence_error(rows)].map(degrees)
    == [answers.average.error, answers.persistence.error]
  expect degrees(error(rows, alone(:dynamo, corrected: [:dynamo])))
    == answers.corrected_dynamo_error
  expect [odd_couple, tuned, uncorrected].map(blend => degrees(error(rows, blend)))
    == [answers.odd_couple.error, answers.tuned.error, answers.uncorrected.error]
  expect by_range(rows, odd_couple) == [answers.odd_couple_near, answers.odd_couple_distant]

  winner = blend_of([20, 0, 42, 28, 10], [44, 0, 0, 36, 20], corrected: [:dynamo])
  expect gain_of(rows, winner) == answers.last_goal_gain
}

test "the figures of the leaderboard" {
  rows = real_rows()
  entered: List<(Text, Blend)> = [
    ("Atlas", alone(:atlas)),
    ("Odd", odd_couple),
    ("Cirrus", alone(:cirrus)),
  ]
  expect leaderboard(rows, entered) == [
    answers.odd_couple.row(1, "Odd"),
    answers.average.row(2, "Plain average"),
    answers.atlas.row(3, "Atlas"),
    answers.cirrus.row(4, "Cirrus"),
    answers.persistence.row(5, "Tomorrow = today"),
  ]
  expect leaderboard(rows, [("Tuned", tuned), ("Uncorrected", uncorrected)])[..2]
    == [answers.tuned.row(1, "Tuned"), answers.uncorrected.row(2, "Uncorrected")]
  expect leaderboard(rows, [("Odd couple", odd_couple)]) == answers.with_one_saved
  expect leaderboard(within(rows, season: :winter, range: :near), [("Odd couple", odd_couple)])
    == answers.near_winter_standings
}

test "the figures of the seasons" {
  rows = real_rows()
  [winter, spring, summer, autumn] =
    Season.all.map(it => within(rows, season: it)) else panic("there are four seasons")
  expect [winter, spring, summer, autumn].map(it => days_in(it)) == answers.season_days
  expect by_season(rows, odd_couple) == answers.season_errors
  expect by_season(within(rows, range: :near), odd_couple) == answers.near_season_errors
  expect by_season(within(rows, range: :distant), odd_couple) == answers.distant_season_errors
  expect [winter, autumn].map(it => gain_of(it, odd_couple))
    == [answers.winter_gain, answers.autumn_gain]

  // The longest bar is persistence's in autumn.
  (own, longest) = (error(winter, odd_couple), persistence_error(autumn))
  expect [own, longest].map(it => it.to_fixed(4)) == ["1.7980", "4.3043"]
  expect along(own, 0.0, longest).starts_with(answers.winter_bar)

  best_first = [odd_couple, alone(:cirrus), average]
    + [Model.atlas, :boreal, :elder, :dynamo].map(it => alone(it))
  errors = best_first.map(blend => error(summer, blend)) + [persistence_error(summer)]
  expect errors.map(degrees).join(" ") == answers.summer_errors
  expect errors[1] < errors[2]
}

test "the figures of who earns a share" {
  rows = real_rows()
  expect advice(rows, alone(:atlas), :distant) == answers.distant_advice.map(it => it.row())

  near = advice(rows, alone(:atlas), :near)
  expect near[2] == answers.near_cirrus.row()
  expect near[4] == answers.near_elder.row()
  expect likeness(rows, alone(:elder), :near, :elder) == answers.lone_elder_likeness
  expect Model.all.map(model => likeness(rows, alone(:boreal), :near, model))
    == answers.lone_boreal_likenesses

  curve =
    [alone(:atlas), odd_couple, alone(:elder)].map(it => error(within(rows, range: :distant), it))
  expect curve.map(it => it.to_fixed(4)) == ["2.0316", "1.7015", "3.6431"]

  // The axis runs down from 1.9° to 1.6°.
  expect curve.map(it => along(it, 1.9, 1.6)) == answers.elder_curve
  expect 1.54 < error(within(rows, range: :distant), tuned) < 1.55
}

test "the figures of shared mistakes" {
  rows = real_rows()
  (near, distant) = (within(rows, range: :near), within(rows, range: :distant))
  expect correlations(distant, average) == answers.distant_correlations
  expect correlations(near, average) == answers.near_correlations
  expect correlations(near, alone(:atlas, corrected: [:dynamo]))
    == answers.near_correlations_with_dynamo_corrected

  (alike, unlike) =
    (misses(distant, average, :atlas, :boreal), misses(distant, average, :atlas, :elder))
  opposed = [alike, unlike].map(
    it => (100.0 * mean(it, (a, b) => if a * b < 0.0 { 1.0 } else { 0.0 })).to_fixed(0)
  )
  pairs = [answers.atlas_and_boreal, answers.atlas_and_elder]
  expect opposed == pairs.map(it => it.percent_opposed)
  expect [alike.size, unlike.size] == pairs.map(it => it.forecasts)

  // The cloud's axes reach to 15°.
  expect unlike[0] == (0.7, -2.9)
  expect "{along(unlike[0].0, -15.0, 15.0)} {along(unlike[0].1, 15.0, -15.0)}" == answers.first_dot

  // Least squares gives Elder's best share, and the law of cosines the tip of its arrow.
  share = mean(unlike, (a, b) => a * (a - b)) / mean(unlike, (a, b) => (a - b).powi(2))
  errors = [0.0, 1.0, share].map(it => mean(unlike, (a, b) => (a + it * (b - a)).powi(2)).sqrt())
  expect (100.0 * share).round() == F64(answers.elder_in_best_mix)
  expect errors.map(degrees) == answers.mix_errors
  x = mean(unlike, (a, b) => a * b) / errors[0]
  y = (errors[1].powi(2) - x * x).sqrt()
  expect [x, y].map(it => it.to_fixed(2)) == ["-0.35", "3.64"]

  // The frame is square, centered on the arrows, and 1.24 times as high as they are.
  (middle, half) = ((x + errors[0]) / 2.0, 0.62 * y)
  tips = [(0.0, 0.0), (errors[0], 0.0), (x, y), (errors[0] + share * (x - errors[0]), share * y)]
  expect tips.map(it => "{along(it.0 - middle, -half, half)} {along(it.1 - y / 2.0, half, -half)}")
    == [Text(answers.arrow_origin)] + answers.arrow_tips
}

test "the figures of day by day" {
  year = made_up_year()
  five_ahead = real_rows().filter(row => row.lead == 5)
  missed = five_ahead.map(row => (row.day, row.miss(row.blended(odd_couple))))
  expect missed.count(it => it.1 > 0) == answers.days_too_warm
  expect missed.count(it => it.1 < 0) == answers.days_too_cold
  (day, miss) = missed.max_by(it => it.1.abs()) else panic("no day is scored")
  expect "{date_of(day).day} {Month.all[date_of(day).month - 1].label}" == answers.worst_date
  expect "{with_sign(F64(miss) / 10.0, 1)}°" == answers.worst_miss

  // February's axis runs down from 20° to −5°.
  expect day_figures(row_for(year, 31, 5), odd_couple).starts_with("5.9° 2.5°")
  expect [5.9, 2.5].map(it => along(it, 20.0, -5.0)) == answers.first_heights

  // The tab opens at day 45.
  expect "{date_of(45)}" == "2027-02-15"
  blend = blend_of([20; 5], [15, 15, 15, 15, 40], corrected: [:dynamo])
  expect workings(row_for(year, 45, 5), blend) == answers.workings
  expect day_figures(row_for(year, 45, 5), blend) == answers.day_figures
  expect day_figures(row_for(year, 45, 2), alone(:cirrus)) == answers.lone_cirrus_day_figures

  // The forecasts of 15 and 26 February were issued on these days.
  expect [40, 51].map(issued => arrivals(year, issued).count(it => issued - it.0 < 28))
    == answers.readings_arrived
}
