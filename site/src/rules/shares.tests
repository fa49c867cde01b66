import ./fixtures { locks_on }

test "the others give way in proportion" {
  shares = Shares { percents: [40, 30, 20, 10, 0] }
  expect shares.moved(:elder, 50).percents == [20, 15, 10, 5, 50]
  expect shares.moved(:atlas, 10).percents == [10, 45, 30, 15, 0]
}

test "a model that had everything gives to the others equally" {
  expect Shares.only(:cirrus).percents == [0, 0, 100, 0, 0]
  expect Shares.only(:cirrus).moved(:cirrus, 60).percents == [10, 10, 60, 10, 10]
}

test "a slider that's put where it already is changes nothing" (moves: List<(Model, Percent)>) {
  var shares = Shares.equal()
  for (model, share) in moves {
    shares = shares.moved(model, share)
    expect Model.all.all(other => shares.moved(other, shares.of(other)) == shares)
  }
}

const uneven = Shares { percents: [40, 30, 20, 10, 0] }

test "a locked share stays, and the unlocked ones give way in proportion" {
  expect uneven.moved(:elder, 30, locks: locks_on([:atlas])).percents == [40, 15, 10, 5, 30]
  expect uneven.moved(:atlas, 10, locks: locks_on([:boreal])).percents == [10, 30, 40, 20, 0]
}

test "unlocked models that all had nothing get equal parts" {
  shares = Shares { percents: [70, 30, 0, 0, 0] }
  expect shares.moved(:atlas, 40, locks: locks_on([:boreal, :dynamo])).percents
    == [40, 30, 15, 0, 15]
}

test "a slider stops at what the locked shares leave" {
  expect uneven.moved(:elder, each(60, 61, 100), locks: locks_on([:atlas])).percents
    == [40, 0, 0, 0, 60]
  expect Shares.only(:atlas).moved(:elder, 50, locks: locks_on([:atlas])) == Shares.only(:atlas)
}

test "neither a locked slider nor the only unlocked one can move" {
  locks =
    each(locks_on([:boreal]), locks_on([:atlas, :cirrus, :dynamo, :elder]), locks_on(Model.all))
  expect uneven.moved(:boreal, each(0, 29, 31, 100), locks: locks) == uneven
}
