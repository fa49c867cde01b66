// A slow, plain version of the scoring. It reads a year's raw numbers and a blend's raw settings,
// and calls none of the code that it checks.
import time
import ./blend { Blend }
import ./calendar { Season }
import ./models { Range }
import ./shares { Shares }
import ./year { Year }

// What was known about one day at one lead, and what happened. Models go by their position.
pub data Row {
  day: Int,
  lead: Int,
  season: Season,
  high: Int?,
  latest: Int?,
  forecasts: List<Int?>,
  biases: List<Int>,
}

fn rounded(total: Int, count: Int) -> Int {
  (F64(total) / F64(count) + 0.5).floor().to_int_clamped()
}

// The made-up year has the same months as 2027.
pub fn date_of(day: Int) -> time.Date {
  new_year = time.Date.parse("2027-01-01") else panic("that's a date")
  new_year.plus_days(day) else panic("day {day} is too far off")
}

table season_in(month: Int) -> Season {
  3..=5  => :spring
  6..=8  => :summer
  9..=11 => :autumn
  else   => :winter
}

// Each day whose reading had arrived, with its high.
pub fn arrivals(year: Year, today: Int) -> List<(Int, Int)> {
  var arrived = List<(Int, Int)>()
  for at, day in year.days {
    if day.reading is some(reading) and at + reading.days_late <= today {
      arrived.push((at, reading.high))
    }
  }

  arrived
}

fn plain_bias(year: Year, recent: [(Int, Int)], model: Int, lead: Int) -> Int {
  errors = recent.filter_map(
    ((at, high)) => year.days[at].forecasts[lead - 1][model].map(it => Int(it) - high)
  )
  if errors.size >= 5 { rounded(errors.sum(), errors.size) } else { 0 }
}

pub fn row_for(year: Year, day: Int, lead: Int) -> Row {
  arrived = arrivals(year, day - lead)
  recent = arrived.filter(((at, _)) => day - lead - at < 28)
  Row {
    day,
    lead,
    season: season_in(date_of(day).month),
    high: year.days[day].reading.map(reading => Int(reading.high)),
    latest: arrived.last().map(it => it.1),
    forecasts: year.days[day].forecasts[lead - 1].map(given => given.map(it => Int(it))),
    biases: List.filled_by(5, model => plain_bias(year, recent, model, lead)),
  }
}

// The rows of the days that are scored.
pub fn scored_rows(year: Year) -> List<Row> {
  var scored = List<Row>()
  for day in 0..year.days.size {
    rows = [1, 2, 3, 4, 5, 6].map(lead => row_for(year, day, lead))
    if rows.any(row => row.high is none or row.latest is none) { continue }
    if rows.all(row => row.forecasts.any(it => it is not none)) { scored.append(rows) }
  }

  scored
}

pub fn within(rows: [Row], season: Season? = none, range: Range? = none) -> List<Row> {
  rows.filter(row => {
    (season is none or season == row.season)
      and (range is none or (range == Range.near) == (row.lead < 4))
  })
}

pub fn days_in(rows: [Row]) -> Int { Set.of(rows.map(row => row.day)).size }

pub fn Row.value(self, blend: Blend, model: Int) -> Int? {
  (try @forecasts[model]) - if blend.removes_bias[model] { @biases[model] } else { 0 }
}

pub fn Row.percents(self, blend: Blend) -> List<Int> {
  if @lead < 4 { blend.near.percents } else { blend.distant.percents }
}

pub fn Row.blended(self, blend: Blend) -> Int {
  var ran = List<(Int, Int)>()
  for model, percent in @percents(blend) {
    if @value(blend, model) is some(value) { ran.push((percent, value)) }
  }

  kept = ran.sum(it => it.0)
  if kept == 0 {
    rounded(ran.sum(it => it.1), ran.size)
  } else {
    rounded(ran.sum(it => it.0 * it.1), kept)
  }
}

pub fn Row.miss(self, forecast: Int?) -> Int {
  (forecast else panic("there's no forecast")) - (@high else panic("there's no reading"))
}

pub fn blend_squares(rows: [Row], blend: Blend) -> Int {
  rows.sum(row => row.miss(row.blended(blend)).pow(2))
}

pub fn persistence_squares(rows: [Row]) -> Int { rows.sum(row => row.miss(row.latest).pow(2)) }

pub fn tuning_rows(year: Year, rows: [Row], cutoff: Int) -> List<Row> {
  known = Set.of(arrivals(year, cutoff).map(it => it.0))
  rows.filter(row => known.has(row.day))
}

pub fn test_rows(rows: [Row], cutoff: Int) -> List<Row> {
  too_early = Set.of(rows.filter(row => row.day - row.lead < cutoff).map(row => row.day))
  rows.filter(row => not too_early.has(row.day))
}

pub fn days_won_by(rows: [Row], forecast: fn(Row) -> Int?) -> Int {
  var margins = Map<Int, Int>()
  for row in rows {
    ran = row.forecasts.filter_map(it => it)
    average = rounded(ran.sum(), ran.size)
    margins.get_or_insert(row.day, 0) += row.miss(average).pow(2) - row.miss(forecast(row)).pow(2)
  }

  margins.count((_, margin) => margin > 0)
}

// Counts down through the first four shares, so the first of equals is the one that takes a tie.
fn best_in_tens(rows: [Row], switches: [Bool; 5]) -> Shares {
  var all = List<Shares>()
  for n in reverse 0..11.pow(4) {
    four: List<Int> = [n / 1331 * 10, n / 121 % 11 * 10, n / 11 % 11 * 10, n % 11 * 10]
    if four.sum() <= 100 { all.push(Shares { percents: four + [100 - four.sum()] }) }
  }

  all.min_by(it => blend_squares(rows, Blend { near: it, distant: it, removes_bias: switches }))
    else panic("there are no shares")
}

pub fn plain_fit(rows: [Row], switches: [Bool; 5]) -> Blend {
  Blend {
    near: best_in_tens(within(rows, range: :near), switches),
    distant: best_in_tens(within(rows, range: :distant), switches),
    removes_bias: switches,
  }
}
