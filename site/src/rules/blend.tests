fn panel_of(forecasts: [Int?; 5], bias: Int = 0) -> Panel {
  var calls: [Call?; 5] = [none; 5]
  for i, given in forecasts { calls[i] = given.map(forecast => Call { forecast, bias }) }
  Panel { calls }
}

const uneven = Blend.uncorrected(Shares { percents: [50, 30, 20, 0, 0] })

test "forecasts are mixed by their shares" {
  expect panel_of([100, 200, 300, 900, 900]).mix(uneven, :near) == 170
  expect panel_of([-100, -200, -303, 900, 900]).mix(uneven, :near) == -171
}

test "near and distant days have their own shares" {
  blend = uneven.with_shares(:distant, Shares.only(:elder))
  panel = panel_of([100, 200, 300, 400, 500])
  expect panel.mix(blend, :near) == 170 and panel.mix(blend, :distant) == 500
}

test "a missing model's share passes to the others in proportion" {
  // Atlas's 50 points make the 30 and the 20 into 60 and 40, and the models with nothing get none.
  expect panel_of([none, 200, 300, 900, 900]).mix(uneven, :near) == 240
}

test "when every model with a share is missing, the rest count equally" {
  expect panel_of([none, none, none, 100, 200]).mix(uneven, :near) == 150
}

test "only the chosen models have their bias removed" {
  blend = Blend { ..uneven, removes_bias: [false, true, false, true, false] }
  expect panel_of([100, 200, 300, 900, 900], bias: 20).mix(blend, :near) == 164
}
