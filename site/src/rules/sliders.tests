import ./fixtures { locks_on }

const uneven = Shares { percents: [40, 30, 20, 10, 0] }

test "a lock holds one share of one range, and changes none" {
  var sliders = Sliders(Blend.uncorrected(uneven))
  sliders.toggle_lock(:distant, :boreal)
  expect sliders.locks(:near) == no_locks and sliders.locks(:distant) == locks_on([:boreal])
  expect sliders.blend == Blend.uncorrected(uneven)
  expect sliders.slid(:near, :elder, 50, uneven).near.percents == [20, 15, 10, 5, 50]
  expect sliders.slid(:distant, :elder, 35, uneven).distant.percents == [20, 30, 10, 5, 35]
  sliders.toggle_lock(:distant, :boreal)
  expect sliders == Sliders(Blend.uncorrected(uneven))
}

test "another blend releases just the locks whose shares it changes" {
  var sliders = Sliders(Blend.uncorrected(uneven))
  for range in Range.all {
    for model in [Model.atlas, :cirrus, :elder] { sliders.toggle_lock(range, model) }
  }

  sliders.show(Blend.alone(:atlas).with_shares(:near, Shares.equal()))
  expect sliders.locks(:near) == locks_on([:cirrus])
  expect sliders.locks(:distant) == locks_on([:elder])
}

test "a share that's locked partway through a slide stays where it's shown" {
  var sliders = Sliders(Blend.uncorrected(uneven.moved(:elder, 50)))
  sliders.toggle_lock(:near, :atlas)
  expect sliders.slid(:near, :elder, 20, uneven).near.percents == [20, 30, 20, 10, 20]
}

test "a lock that makes no difference to the slide so far doesn't lose the proportions" {
  var sliders = Sliders(Blend.uncorrected(uneven.moved(:dynamo, 100)))
  sliders.toggle_lock(:near, :elder)
  expect sliders.slid(:near, :dynamo, 10, uneven).near == uneven
}
