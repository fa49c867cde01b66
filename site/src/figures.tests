// Works out the figures that the page tests expect, without the page or its scoring. If the year
// changes, these tests fail with the new figures, which then go into the page tests too.
import ./plain_page {
  advice, alone, average, blend_of, by_range, by_season, correlations, day_figures, degrees, error,
  gain, leaderboard, likeness, mean, misses, persistence_error, real_rows, tuned, with_sign,
  workings,
}
import ./rules/blend { Blend }
import ./rules/calendar { Season }
import ./rules/models { Model }
import ./rules/plain_model { arrivals, date_of, days_in, row_for, within }
import ./rules/weather { made_up_year }

// This is what `driving.add_elder` puts on the sliders.
const odd_couple = blend_of([80, 0, 0, 0, 20], [75, 0, 0, 0, 25])

// How far along an axis a value is drawn, in percent.
fn along(value: F64, low: F64, high: F64) -> Text {
  (100.0 * (value - low) / (high - low)).to_fixed(2)
}

test "the figures of the scoreboard and the goals" {
  rows = real_rows()
  expect days_in(rows) == 347
  expect Model.all.map(model => degrees(error(rows, alone(model))))
    == ["1.71°", "2.23°", "2.17°", "2.52°", "3.27°"]
  expect [error(rows, average), persistence_error(rows)].map(degrees) == ["1.47°", "3.93°"]
  expect degrees(error(rows, alone(:dynamo, corrected: [:dynamo]))) == "1.70°"
  expect degrees(error(rows, odd_couple)) == "1.45°"
  expect by_range(rows, odd_couple) == ["1.15°", "1.70°"]

  winner = blend_of([20, 0, 42, 28, 10], [44, 0, 0, 36, 20], corrected: [:dynamo])
  expect gain(rows, error(rows, winner)).to_fixed(1) == "12.8"
}

test "the figures of the leaderboard" {
  rows = real_rows()
  entered: List<(Text, Blend)> = [
    ("Atlas", alone(:atlas)),
    ("Odd", odd_couple),
    ("Cirrus", alone(:cirrus)),
  ]
  expect leaderboard(rows, entered) == [
    "1 Odd 1.451° +1.4%",
    "2 Plain average 1.472° 0.0%",
    "3 Atlas 1.705° −15.8%",
    "4 Cirrus 2.172° −47.5%",
    "5 Tomorrow = today 3.932° −167.1%",
  ]
  uncorrected = Blend { ..tuned, removes_bias: [false; 5] }
  expect leaderboard(rows, [("Tuned", tuned), ("Uncorrected", uncorrected)])[..2]
    == ["1 Tuned 1.281° +13.0%", "2 Uncorrected 1.430° +2.9%"]
  expect leaderboard(within(rows, season: :winter, range: :near), [("Odd", odd_couple)])
    == ["1 Plain average 1.242° 0.0%", "2 Odd 1.416° −14.0%", "3 Tomorrow = today 3.877° −212.2%"]
}

test "the figures of the seasons" {
  rows = real_rows()
  [winter, spring, summer, autumn] =
    Season.all.map(it => within(rows, season: it)) else panic("there are four seasons")
  expect [winter, spring, summer, autumn].map(it => days_in(it)) == [84, 90, 91, 82]
  expect by_season(rows, odd_couple) == ["1.80°", "1.43°", "1.21°", "1.31°"]
  expect by_season(within(rows, range: :near), odd_couple) == ["1.42°", "1.06°", "0.99°", "1.10°"]
  expect by_season(within(rows, range: :distant), odd_couple)
    == ["2.11°", "1.72°", "1.40°", "1.50°"]
  expect [winter, autumn].map(it => with_sign(gain(it, error(it, odd_couple)), 1))
    == ["−10.3", "+9.7"]
  expect error(winter, odd_couple).to_fixed(4) == "1.7980"
  expect persistence_error(autumn).to_fixed(4) == "4.3043"

  best_first = [odd_couple, alone(:cirrus), average]
    + [Model.atlas, :boreal, :elder, :dynamo].map(it => alone(it))
  errors = best_first.map(blend => error(summer, blend)) + [persistence_error(summer)]
  expect errors.map(degrees).join(" ") == "1.21° 1.40° 1.40° 1.42° 2.31° 2.68° 3.24° 3.32°"
  expect errors[1] < errors[2]
}

test "the figures of who earns a share" {
  rows = real_rows()
  expect advice(rows, alone(:atlas), :distant) == [
    "Atlas | 2.03° | +0.64 | 40% | 1.71° | Use 40%",
    "Boreal | 2.58° | +0.90 | 0% | 2.03° | Use 0%",
    "Cirrus | 2.86° | +0.57 | 10% | 2.01° | Use 10%",
    "Dynamo | 2.74° | +0.41 | 25% | 1.90° | Use 25%",
    "Elder | 3.64° | −0.10 | 25% | 1.70° | Use 25%",
  ]

  near = advice(rows, alone(:atlas), :near)
  expect near[2] == "Cirrus | 1.13° | +0.59 | 65% | 1.09° | Use 65%"
  expect near[4] == "Elder | 2.85° | −0.08 | 20% | 1.15° | Use 20%"
  expect likeness(rows, alone(:elder), :near, :elder) == "−0.06"
  expect Model.all.map(model => likeness(rows, alone(:boreal), :near, model)).join(" ")
    == "+0.89 +0.46 +0.57 +0.30 −0.10"

  curve =
    [alone(:atlas), odd_couple, alone(:elder)].map(it => error(within(rows, range: :distant), it))
  expect curve.map(it => it.to_fixed(4)) == ["2.0316", "1.7015", "3.6431"]
  expect curve.map(it => along(it, 1.9, 1.6)) == ["-43.88", "66.16", "-581.02"]
  expect 1.54 < error(within(rows, range: :distant), tuned) < 1.55
}

test "the figures of shared mistakes" {
  rows = real_rows()
  (near, distant) = (within(rows, range: :near), within(rows, range: :distant))
  expect correlations(distant, average)
    == "+0.90 +0.57 +0.53 +0.41 +0.39 +0.27 −0.10 −0.16 −0.05 0.00"
  expect correlations(near, average)
    == "+0.90 +0.59 +0.58 +0.32 +0.31 +0.24 −0.08 −0.12 +0.01 +0.02"
  expect correlations(near, alone(:atlas, corrected: [:dynamo]))
    == "+0.90 +0.59 +0.58 +0.45 +0.41 +0.38 −0.08 −0.12 +0.01 +0.03"

  (alike, unlike) =
    (misses(distant, average, :atlas, :boreal), misses(distant, average, :atlas, :elder))
  opposed = [alike, unlike].map(
    it => (100.0 * mean(it, (a, b) => if a * b < 0.0 { 1.0 } else { 0.0 })).to_fixed(0)
  )
  expect opposed == ["16", "54"] and alike.size == 1020 and unlike.size == 1032
  expect unlike[0] == (0.7, -2.9)

  // Least squares gives Elder's best share, and the law of cosines the tip of its arrow.
  share = mean(unlike, (a, b) => a * (a - b)) / mean(unlike, (a, b) => (a - b).powi(2))
  errors = [0.0, 1.0, share].map(it => mean(unlike, (a, b) => (a + it * (b - a)).powi(2)).sqrt())
  expect share.to_fixed(2) == "0.26" and errors.map(degrees) == ["2.04°", "3.66°", "1.70°"]
  x = mean(unlike, (a, b) => a * b) / errors[0]
  y = (errors[1].powi(2) - x * x).sqrt()
  expect [x, y].map(it => it.to_fixed(2)) == ["-0.35", "3.64"]

  // The frame is square, centered on the arrows, and 1.24 times as high as they are.
  (middle, half) = ((x + errors[0]) / 2.0, 0.62 * y)
  tips = [(0.0, 0.0), (errors[0], 0.0), (x, y), (errors[0] + share * (x - errors[0]), share * y)]
  expect tips.map(it => "{along(it.0 - middle, -half, half)} {along(it.1 - y / 2.0, half, -half)}")
    == ["31.28 90.32", "76.40 90.32", "23.60 9.68", "62.86 69.64"]
}

test "the figures of day by day" {
  year = made_up_year()
  five_ahead = real_rows().filter(row => row.lead == 5)
  missed = five_ahead.map(row => (row.day, row.miss(row.blended(odd_couple))))
  expect missed.count(it => it.1 > 0) == 194 and missed.count(it => it.1 < 0) == 143
  expect missed.max_by(it => it.1.abs()) == (20, -62)
  expect day_figures(row_for(year, 31, 5), odd_couple).starts_with("5.9° 2.5°")

  // The tab opens at day 45.
  expect "{date_of(45)}" == "2027-02-15"
  blend = blend_of([20; 5], [15, 15, 15, 15, 40], corrected: [:dynamo])
  expect workings(row_for(year, 45, 5), blend) == [
    "Atlas | 6.2° | −0.6° | 6.2° | 15% | 17.6%",
    "Boreal | 6.0° | +0.4° | 6.0° | 15% | 17.6%",
    "Cirrus | Missing | – | – | 15% | 0.0%",
    "Dynamo | 3.5° | −1.1° | 4.6° | 15% | 17.6%",
    "Elder | 2.1° | +1.7° | 2.1° | 40% | 47.1%",
  ]
  expect day_figures(row_for(year, 45, 5), blend) == "1.7° 4.0° +2.3° 2.5°"
  expect day_figures(row_for(year, 45, 2), alone(:cirrus)) == "1.7° 1.3° −0.4° 0.7°"

  // These are the readings that had arrived for the forecasts of 15 and 26 February.
  expect [40, 51].map(issued => arrivals(year, issued).count(it => issued - it.0 < 28)) == [28, 27]
}
