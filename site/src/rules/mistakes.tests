import ./briefing { plain_average }
import ./fixtures { steady_year }
import ./shares { Percent, Shares }

test "correlation ignores a steady bias and the size of the misses" {
  expect Misses { pairs: [(1, 53), (2, 56), (-4, 38)] }.correlation().is_near(1.0, 1e-9)
  expect Misses { pairs: [(1, -2), (2, -4), (-4, 8)] }.correlation().is_near(-1.0, 1e-9)
  expect Misses { pairs: [(1, 1), (2, 3), (3, 2)] }.correlation().is_near(0.5, 1e-9)
  expect Misses { pairs: [(1, 7), (2, 7)] }.correlation() == 0.0
  expect Misses { pairs: [] }.correlation() == 0.0
}

test "two models are only compared when both ran" {
  var year = steady_year(7, [10, -20, 0, 0, 0])
  year.days[6].forecasts[0][1] = none
  misses = Misses.between(Contest(year), plain_average, :near, :atlas, :boreal)
  expect misses.pairs == [(10, -20), (10, -20)]
}

test "the rest of a blend leaves the model itself out" {
  contest = Contest(steady_year(7, [10, -20, 40, 0, 0]))
  blend = Blend.uncorrected(Shares { percents: [50, 25, 25, 0, 0] })
  expect Misses.against_rest(contest, blend, :near, :cirrus).pairs == List.filled(3, (40, 0))
}

test "a forecast that was exactly right opposes nothing" {
  expect Misses { pairs: [(1, -1), (-2, 5), (0, -1), (3, 3)] }.percent_opposed() == 50.0
}

test "unrelated misses make a right angle, and their best mix beats both" {
  arrows = Misses { pairs: [(30, 40), (30, -40)] }.arrows()
  expect arrows == Arrows { first: 3.0, second_x: 0.0, second_y: 4.0 }
  expect arrows.best_share().is_near(0.36, 1e-9) and arrows.error(0.36).is_near(2.4, 1e-9)
}

test "a mix never takes a negative share, however alike the two are" {
  expect Misses { pairs: [(10, 20), (-10, -21)] }.arrows().best_share() == 0.0
  expect Misses { pairs: [(20, 10), (-21, -10)] }.arrows().best_share() == 1.0
  expect Misses { pairs: [(10, 10)] }.arrows().best_share() == 0.0
}

test "the arrow of a mix is as long as that mix's error" (drawn: List<(i8, i8)>, percent: Percent) {
  pairs: List<(Int, Int)> = drawn.map(((a, b)) => (Int(a), Int(b))) + [(7, 3)]
  share = F64(percent) / 100.0
  var squares = 0.0
  for (a, b) in pairs { squares += ((1.0 - share) * F64(a) + share * F64(b)).powi(2) }
  error = (squares / F64(pairs.size)).sqrt() / 10.0
  expect Misses { pairs }.arrows().error(share).is_near(error, 1e-5)
}
