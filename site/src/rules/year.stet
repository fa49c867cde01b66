// What the students are given: each day's forecasts, and what the weather station measured.
import ./models { Lead, Model, longest_lead, model_count }

// Temperatures are whole tenths of a degree Celsius, so that every sum is exact.
pub type Tenths = Int

// No weather on Earth is 100° from freezing.
pub type Temperature = Tenths where -1000 <= it <= 1000
pub type Difference = Tenths where -2000 <= it <= 2000

// A day's highest temperature. It's normally reported that same evening, just before the models
// run, but the station's link can hold it up.
pub data Reading { high: Temperature, days_late: Size = 0 }

// A forecast is none if its model didn't run. The reading is none if it was lost for good.
pub data Day { reading: Reading?, forecasts: [[Temperature?; model_count]; longest_lead] }

pub data Year { days: List<Day> }

pub fn Year.reading(self, day: Int) -> Reading? { (try @days.get(day)).reading }

// What `model` said about `day`, on the evening of `day - lead`.
pub fn Year.forecast(self, day: Int, lead: Lead, model: Model) -> Temperature? {
  (try @days.get(day)).forecasts[lead - 1][Int(model)]
}

// The high of `day`, if a forecaster could have known it on the evening of `today`.
pub fn Year.known_high(self, day: Int, today: Int) -> Temperature? {
  reading = try @reading(day)
  if day + reading.days_late <= today { reading.high } else { none }
}

test "a late reading isn't known until it arrives" {
  day = Day { reading: Reading { high: 70, days_late: 2 }, forecasts: [[none; 5]; 6] }
  year = Year { days: [day] }
  expect [-1, 0, 1, 2, 3].map(today => year.known_high(0, today)) == [none, none, none, 70, 70]
  expect year.known_high(-1, 9) is none and year.known_high(1, 9) is none
}
