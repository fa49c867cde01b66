// The rules, in terms of a year's raw numbers and a blend's raw settings. The code is proved to
// give these answers. Nothing here calls that code or uses its constants, so a slip can't be in
// both.
import ./models { Lead, Model }
import ./year { Year }

// The whole number that's nearest to `total / count`. A half is rounded up.
pub spec fn rounded(total: Int, count: Int) -> Int {
  require count > 0
  claim -count < 2 * (result * count - total) <= count

  (2 * total + count).floor_div(2 * count)
}

// What `model` said about `day`, on the evening of `day - lead`.
pub spec fn said(year: Year, day: Int, lead: Lead, model: Model) -> Int? {
  if 0 <= day < year.days.size
      and year.days[day].forecasts[lead - 1][Int(model)] is some(forecast) {
    forecast
  } else {
    none
  }
}

// The high of `day`, if it had been reported by the evening of `today`.
pub spec fn arrived(year: Year, day: Int, today: Int) -> Int? {
  if 0 <= day < year.days.size and year.days[day].reading is some(reading) {
    if reading.days_late <= today - day { reading.high } else { none }
  } else {
    none
  }
}

// How much too warm a forecast was, if that could be told on the evening of `today`.
pub spec fn known_miss(year: Year, day: Int, lead: Lead, model: Model, today: Int) -> Int? {
  (try said(year, day, lead, model)) - (try arrived(year, day, today))
}

// The mean of the known misses of the 28 days up to the day of issue, if there are at least five.
pub spec fn bias(year: Year, model: Model, lead: Lead, issued: Int) -> Int {
  window = range_list(issued - 27, issued + 1)
  count = window.count(day => known_miss(year, day, lead, model, issued) is not none)
  total = window.sum(day => known_miss(year, day, lead, model, issued) else 0)
  if count < 5 { 0 } else { rounded(total, count) }
}

// The high of the latest day whose reading had arrived.
pub spec fn latest(year: Year, today: Int) -> Int? {
  day = try range_list(0, today + 1).last_where(day => arrived(year, day, today) is not none)
  arrived(year, day, today)
}

// Some model ran, and "tomorrow = today" had a reading to repeat.
pub spec fn can_be_forecast(year: Year, day: Int, lead: Lead) -> Bool {
  latest(year, day - lead) is not none
    and any model: Model { said(year, day, lead, model) is not none }
}
