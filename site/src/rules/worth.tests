import ./fixtures { steady_year }

// Atlas is always 1° too warm. Boreal is 1.5° too warm, and Elder is 3° too cold.
fn worth_of(model: Model, share: Percent = 0) -> Worth {
  Worth(Contest(steady_year(8, [10, 15, 0, 0, -30])), Blend.alone(:atlas), :near, model, share)
}

test "a poor model earns a share by erring the other way" {
  worth = worth_of(:elder)
  expect worth.without().error() == 1.0 and worth.alone().error() == 3.0
  expect worth.best().share == 25 and worth.best().score.error() == 0.0
}

test "a better model that errs the same way earns nothing" {
  expect worth_of(:boreal).best().share == 0
}

test "a share between the steps is a stop too, and wins a tie" {
  worth = worth_of(:elder, share: 26)
  expect worth.stops.map(stop => stop.share)[4..8] == [20, 25, 26, 30]
  expect worth.best().share == 26
}
