import ./fixtures { locks_on, steady_year }

// Atlas is always 1° too warm. Boreal is 1.5° too warm, and Elder is 3° too cold.
fn worth_of(
  model: Model,
  share: Percent = 0,
  start: Blend = Blend.alone(:atlas),
  locks: Locks = no_locks,
) -> Worth {
  Worth(Contest(steady_year(8, [10, 15, 0, 0, -30])), start, :near, model, share, locks)
}

test "a poor model earns a share by erring the other way" {
  worth = worth_of(:elder)
  expect worth.without().error() == 1.0 and worth.alone.error() == 3.0
  expect worth.best().share == 25 and worth.best().score.error() == 0.0
}

test "a better model that errs the same way earns nothing" {
  expect worth_of(:boreal).best().share == 0
}

test "a share between the steps is a stop too, and wins a tie" {
  worth = worth_of(:elder, share: 26)
  expect worth.stops.map(stop => stop.share)[4..8] == [20, 25, 26, 30]
  expect worth.best().share == 26
}

const mostly_atlas = Blend.alone(:atlas).moved(:near, :atlas, 88)

test "a curve ends at what the locks leave, and that end can be the best share" {
  worth = worth_of(:elder, share: 3, start: mostly_atlas, locks: locks_on([:atlas]))
  expect worth.stops.map(stop => stop.share) == [0, 3, 5, 10, 12] and not worth.is_held()
  expect worth.best().share == 12 and worth.far_end().error() == 0.5
  expect worth.alone.error() == 3.0
}

test "a slider that can't move has one stop, and still has an error alone" {
  locks = each(locks_on([:elder]), locks_on([:atlas, :boreal, :cirrus, :dynamo]))
  worth = worth_of(:elder, share: 3, start: mostly_atlas, locks: locks)
  expect worth.is_held() and worth.best().share == 3 and worth.alone.error() == 3.0
}
