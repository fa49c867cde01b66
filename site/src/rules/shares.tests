test "the others give way in proportion" {
  shares = Shares { percents: [40, 30, 20, 10, 0] }
  expect shares.moved(:elder, 50).percents == [20, 15, 10, 5, 50]
  expect shares.moved(:atlas, 10).percents == [10, 45, 30, 15, 0]
}

test "a model that had everything gives to the others equally" {
  expect Shares.only(:cirrus).percents == [0, 0, 100, 0, 0]
  expect Shares.only(:cirrus).moved(:cirrus, 60).percents == [10, 10, 60, 10, 10]
}

test "a slider that's put where it already is changes nothing" (moves: List<(Model, Percent)>) {
  var shares = Shares.equal()
  for (model, share) in moves {
    shares = shares.moved(model, share)
    expect Model.all.all(other => shares.moved(other, shares.of(other)) == shares)
  }
}
