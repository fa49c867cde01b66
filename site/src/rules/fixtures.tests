// Small years for tests to change.
import ./year { Day, Reading, Temperature, Year }

// Every day's high is 10°, and at every lead each model is wrong by its own one of `errors`.
pub fn steady_year(length: Size, errors: [Int; 5]) -> Year {
  var forecasts: [Temperature?; 5] = [none; 5]
  for i, error in errors { forecasts[i] = 100 + error }
  Year {
    days: List.filled(length, Day { reading: Reading { high: 100 }, forecasts: [forecasts; 6] }),
  }
}
