import ./briefing { plain_average }
import ./fixtures { steady_year }
import ./shares { Shares }

test "correlation ignores a steady bias and the size of the misses" {
  expect Misses { pairs: [(1, 53), (2, 56), (-4, 38)] }.correlation().is_near(1.0, 1e-9)
  expect Misses { pairs: [(1, -2), (2, -4), (-4, 8)] }.correlation().is_near(-1.0, 1e-9)
  expect Misses { pairs: [(1, 1), (2, 3), (3, 2)] }.correlation().is_near(0.5, 1e-9)
  expect Misses { pairs: [(1, 7), (2, 7)] }.correlation() == 0.0
  expect Misses { pairs: [] }.correlation() == 0.0
}

test "two models are only compared when both ran" {
  var year = steady_year(7, [10, -20, 0, 0, 0])
  year.days[6].forecasts[0][1] = none
  misses = Misses.between(Contest(year), plain_average, :near, :atlas, :boreal)
  expect misses.pairs == [(10, -20), (10, -20)]
}

test "the rest of a blend leaves the model itself out" {
  contest = Contest(steady_year(7, [10, -20, 40, 0, 0]))
  blend = Blend.uncorrected(Shares { percents: [50, 25, 25, 0, 0] })
  expect Misses.against_rest(contest, blend, :near, :cirrus).pairs == List.filled(3, (40, 0))
}
