// Days are numbered from 0, which is 1 January. The year is made up, so it has no weekdays.
import ./rulebook { season_on }

pub const days_in_year = 365

pub type DayOfYear = Int where 0 <= it < days_in_year

// These are the meteorologist's seasons, which are whole months.
pub table Season | label: Str | months: Str {
  winter         | "Winter"   | "Jan, Feb, Dec"
  spring         | "Spring"   | "Mar to May"
  summer         | "Summer"   | "Jun to Aug"
  autumn         | "Autumn"   | "Sep to Nov"
}

pub table Month | label: Str  | first: DayOfYear | length: Int | season: Season {
  january       | "January"   | 0                | 31          | :winter
  february      | "February"  | 31               | 28          | :winter
  march         | "March"     | 59               | 31          | :spring
  april         | "April"     | 90               | 30          | :spring
  may           | "May"       | 120              | 31          | :spring
  june          | "June"      | 151              | 30          | :summer
  july          | "July"      | 181              | 31          | :summer
  august        | "August"    | 212              | 31          | :summer
  september     | "September" | 243              | 30          | :autumn
  october       | "October"   | 273              | 31          | :autumn
  november      | "November"  | 304              | 30          | :autumn
  december      | "December"  | 334              | 31          | :winter
}

pub fn Month.short_label(self) -> Text { @label.first_bytes(3) }

// The first forecasts were issued before day 0, in the December before.
pub fn month_of(day: Int) -> Month {
  Month.all.last_where(month => month.first <= day) else :december
}

pub fn season_of(day: Int) -> Season {
  claim result == season_on(day)

  month_of(day).season
}

pub fn date_text(day: Int) -> Text {
  month = month_of(day)
  "{day.floor_mod(days_in_year) - month.first + 1} {month.label}"
}

expect date_text(0) == "1 January" and date_text(-1) == "31 December"
expect date_text(58) == "28 February" and date_text(59) == "1 March"
expect date_text(364) == "31 December"
expect season_of(333) == :autumn and season_of(334) == :winter

test "each month begins where the one before it ends" {
  var next = 0
  for month in Month.all {
    expect month.first == next
    next += month.length
  }

  expect next == days_in_year
}
