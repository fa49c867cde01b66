test "the year is the same each time, and its temperatures are believable" {
  year = made_up_year()
  expect year == made_up_year()
  expect year.days.size == 365
  highs = year.days.filter_map(day => day.reading?.high)
  expect highs.size == 359 and highs.all(high => -150 < high < 400)
  expect highs[180..210].sum() > highs[..30].sum() + 30 * 150
}

test "a model that's down issues nothing that evening, for any lead" {
  lead = each(1..=6)
  year = made_up_year()
  expect Model.all.all(model => year.forecast(247 + lead, lead, model) is none)
  expect Model.all.all(model => year.forecast(248 + lead, lead, model) is not none)
}

test "readings wait for the station's link" {
  year = made_up_year()
  expect [50, 51, 55, 56].map(day => year.reading(day)?.days_late) == [0, 5, 1, 0]
}
