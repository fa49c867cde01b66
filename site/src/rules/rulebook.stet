// The rules, in terms of a year's raw numbers and a blend's raw settings. The code is proved to
// give these answers. Nothing here calls that code or uses its constants, so a slip can't be in
// both.
import ./blend { Blend }
import ./briefing { Entrant }
import ./calendar { Season }
import ./contest { Period, Scope, Score }
import ./lineup { Rival }
import ./models { Lead, Model, Range }
import ./ranking { Placing }
import ./shares { Shares }
import ./year { Year }

// The whole number that's nearest to `total / count`. A half is rounded up.
pub spec fn rounded(total: Int, count: Int) -> Int {
  require count > 0
  claim -count < 2 * (result * count - total) <= count

  (2 * total + count).floor_div(2 * count)
}

// What `model` said about `day`, on the evening of `day - lead`.
pub spec fn said(year: Year, day: Int, lead: Lead, model: Model) -> Int? {
  if 0 <= day < year.days.size
      and year.days[day].forecasts[lead - 1][Int(model)] is some(forecast) {
    forecast
  } else {
    none
  }
}

// The high of `day`, if it had been reported by the evening of `today`.
pub spec fn arrived(year: Year, day: Int, today: Int) -> Int? {
  if 0 <= day < year.days.size and year.days[day].reading is some(reading) {
    if reading.days_late <= today - day { reading.high } else { none }
  } else {
    none
  }
}

// How much too warm a forecast was, if that could be told on the evening of `today`.
pub spec fn known_miss(year: Year, day: Int, lead: Lead, model: Model, today: Int) -> Int? {
  (try said(year, day, lead, model)) - (try arrived(year, day, today))
}

// The mean of the known misses of the 28 days up to the day of issue, if there are at least five.
pub spec fn bias(year: Year, model: Model, lead: Lead, issued: Int) -> Int {
  window = range_list(issued - 27, issued + 1)
  count = window.count(day => known_miss(year, day, lead, model, issued) is not none)
  total = window.sum(day => known_miss(year, day, lead, model, issued) else 0)
  if count < 5 { 0 } else { rounded(total, count) }
}

// The high of the latest day whose reading had arrived.
pub spec fn latest(year: Year, today: Int) -> Int? {
  day = try range_list(0, today + 1).last_where(day => arrived(year, day, today) is not none)
  arrived(year, day, today)
}

// Some model ran, and "tomorrow = today" had a reading to repeat.
pub spec fn can_be_forecast(year: Year, day: Int, lead: Lead) -> Bool {
  latest(year, day - lead) is not none
    and any model: Model { said(year, day, lead, model) is not none }
}

// What `model` brings to a blend. Its bias is subtracted if, and only if, its own switch is on.
pub spec fn brought(year: Year, blend: Blend, day: Int, lead: Lead, model: Model) -> Int? {
  forecast = try said(year, day, lead, model)
  if blend.removes_bias[Int(model)] {
    forecast - bias(year, model, lead, day - lead)
  } else {
    forecast
  }
}

// A model's share of near days or of distant ones, or nothing if it's missing.
pub spec fn kept_share(year: Year, blend: Blend, day: Int, lead: Lead, model: Model) -> Int {
  if said(year, day, lead, model) is none { return 0 }
  if lead <= 3 { blend.near.percents[Int(model)] } else { blend.distant.percents[Int(model)] }
}

// If no model that ran has a share, those that ran count equally.
pub spec fn weight(year: Year, blend: Blend, day: Int, lead: Lead, model: Model) -> Int {
  if every other: Model { kept_share(year, blend, day, lead, other) == 0 } {
    if said(year, day, lead, model) is none { 0 } else { 1 }
  } else {
    kept_share(year, blend, day, lead, model)
  }
}

// The weighted mean. To divide by the weights that are left passes on a missing model's share in
// proportion.
pub spec fn blended(year: Year, blend: Blend, day: Int, lead: Lead) -> Int? {
  whole = Model.all.sum(model => weight(year, blend, day, lead, model))
  total = Model.all.sum(model => {
    weight(year, blend, day, lead, model) * (brought(year, blend, day, lead, model) else 0)
  })

  if whole > 0 { rounded(total, whole) } else { none }
}

pub spec fn forecast_by(year: Year, entrant: Entrant, day: Int, lead: Lead) -> Int? {
  match entrant {
    :blend(blend) => blended(year, blend, day, lead)
    :persistence => latest(year, day - lead)
  }
}

// No entrant has a say in this.
pub spec fn is_scored(year: Year, day: Int) -> Bool {
  0 <= day < year.days.size
    and year.days[day].reading is not none
    and every lead in 1..=6 { can_be_forecast(year, day, lead) }
}

// Spring begins on 1 March, summer on 1 June, autumn on 1 September and winter on 1 December.
pub spec fn season_on(day: Int) -> Season {
  march = 31 + 28
  june = march + 31 + 30 + 31
  september = june + 30 + 31 + 31
  december = september + 30 + 31 + 30
  if day < march or day >= december { return :winter }
  if day < june { :spring } else if day < september { :summer } else { :autumn }
}

// A tuning day's reading had arrived by the cutoff. None of a test day's forecasts came before it.
pub spec fn falls_in(year: Year, period: Period, day: Int) -> Bool {
  match period {
    :whole_year => true
    :tuning(cutoff) => arrived(year, day, cutoff) is not none
    :test(cutoff) => every lead in 1..=6 { day - lead >= cutoff }
  }
}

// Whether a day counts toward a scope. A season that's none leaves no day out.
pub spec fn counts_in(year: Year, scope: Scope, day: Int) -> Bool {
  is_scored(year, day)
    and (scope.season is none or scope.season == season_on(day))
    and falls_in(year, scope.period, day)
}

// No day is both, and no test day was even forecast before the last tuning day was over.
pub proof fn tests_come_after_tuning(year: Year, cutoff: Int, tuning_day: Int, test_day: Int) {
  require falls_in(year, :tuning(cutoff), tuning_day) and falls_in(year, :test(cutoff), test_day)
  claim test_day - 6 >= tuning_day
}

pub spec fn days_scored(year: Year, scope: Scope) -> List<Int> {
  range_list(0, year.days.size).filter(day => counts_in(year, scope, day))
}

pub spec fn leads_in(range: Range?) -> List<Lead> {
  match range {
    some(:near) => [1, 2, 3]
    some(:distant) => [4, 5, 6]
    none => [1, 2, 3, 4, 5, 6]
  }
}

// This is only used on scored days, which `nobody_sits_out` shows to have both numbers.
pub spec fn squared(year: Year, entrant: Entrant, day: Int, lead: Lead) -> Int {
  opaque

  forecast = forecast_by(year, entrant, day, lead) else return 0
  high = year.days.get(day)?.reading?.high else return 0
  (forecast - high) * (forecast - high)
}

pub proof fn nobody_sits_out(year: Year, entrant: Entrant, day: Int, lead: Lead) {
  require is_scored(year, day)
  claim forecast_by(year, entrant, day, lead) is not none
  claim year.days.get(day)?.reading is not none
}

// Whether this is the entrant's score, over each scored day of the scope at each of its leads.
pub spec fn is_score_of(year: Year, entrant: Entrant, scope: Scope, score: Score) -> Bool {
  (days, leads) = (days_scored(year, scope), leads_in(scope.range))
  score.count == days.size * leads.size
    and score.squares == days.sum(day => leads.sum(lead => squared(year, entrant, day, lead)))
}

// The best is first. A place is one more than the number who did better, so equal sums share one.
pub spec fn is_ranking<T>(placings: [Placing<T>]) -> Bool {
  (every i in 1..placings.size { placings[i - 1].score.squares <= placings[i].score.squares })
    and every placing in placings {
      placing.place == 1 + placings.count(other => other.score.squares < placing.score.squares)
    }
}

pub spec fn is_in_tens(shares: Shares) -> Bool {
  every percent in shares.percents { percent % 10 == 0 }
}

// The sum of the squared misses that these shares and switches give in one range of the tuning
// days.
pub spec fn tuning_squares(
  year: Year,
  cutoff: Int,
  range: Range,
  switches: [Bool; 5],
  shares: Shares,
) -> Int {
  entrant = Entrant.blend(Blend { near: shares, distant: shares, removes_bias: switches })
  days = days_scored(year, Scope { range, period: :tuning(cutoff) })
  days.sum(day => leads_in(range).sum(lead => squared(year, entrant, day, lead)))
}

// A tie goes to the most Atlas, then Boreal, Cirrus and Dynamo.
pub spec fn takes_a_tie(own: Shares, other: Shares) -> Bool {
  (a, b) = (own.percents, other.percents)
  (a[0], a[1], a[2], a[3]) >= (b[0], b[1], b[2], b[3])
}

pub spec fn is_best_in_tens(
  year: Year,
  cutoff: Int,
  range: Range,
  switches: [Bool; 5],
  shares: Shares,
) -> Bool {
  own = tuning_squares(year, cutoff, range, switches, shares)
  is_in_tens(shares) and every other: Shares {
    theirs = tuning_squares(year, cutoff, range, switches, other)
    if is_in_tens(other) {
      own < theirs or (own == theirs and takes_a_tie(shares, other))
    }
  }
}

// Whether this is the fitted blend for the cutoff and the switches.
pub spec fn is_fit(year: Year, cutoff: Int, switches: [Bool; 5], blend: Blend) -> Bool {
  blend.removes_bias == switches
    and is_best_in_tens(year, cutoff, :near, switches, blend.near)
    and is_best_in_tens(year, cutoff, :distant, switches, blend.distant)
}

// A test day is won if its six squared misses add up to strictly less than the plain average's.
pub spec fn wins_on(year: Year, entrant: Entrant, cutoff: Int, day: Int) -> Bool {
  counts_in(year, Scope { period: :test(cutoff) }, day)
    and leads_in(none).sum(lead => squared(year, entrant, day, lead))
      < leads_in(none).sum(lead => squared(year, entered_as(:average), day, lead))
}

// A blend competes with all of its own settings. The benchmarks are uncorrected.
pub spec fn entered_as(rival: Rival) -> Entrant {
  match rival {
    :draft(blend) | :fitted(blend) => :blend(blend)
    :saved(saved) => :blend(saved.blend)
    :persistence => :persistence
    :average => benchmark(Shares { percents: [20, 20, 20, 20, 20] })
    :model(:atlas) => benchmark(Shares { percents: [100, 0, 0, 0, 0] })
    :model(:boreal) => benchmark(Shares { percents: [0, 100, 0, 0, 0] })
    :model(:cirrus) => benchmark(Shares { percents: [0, 0, 100, 0, 0] })
    :model(:dynamo) => benchmark(Shares { percents: [0, 0, 0, 100, 0] })
    :model(:elder) => benchmark(Shares { percents: [0, 0, 0, 0, 100] })
  }
}

spec fn benchmark(shares: Shares) -> Entrant {
  :blend(Blend { near: shares, distant: shares, removes_bias: [false; 5] })
}
