import ./fixtures { steady_year }
import ./weather { made_up_year }
import ./year { Reading }

fn forecast_in(year: Year, entrant: Entrant, day: Size, lead: Lead) -> Tenths? {
  briefing_for(year, day, lead).map(briefing => entrant.forecast(briefing))
}

test "persistence repeats the last reading that had arrived" {
  var year = steady_year(20, [0; 5])
  for day in 0..20 { year.days[day].reading = Reading { high: day } }
  year.days[10].reading = Reading { high: 10, days_late: 2 }
  year.days[11].reading = none
  expect forecast_in(year, :persistence, 10, 1) == 9
  expect forecast_in(year, :persistence, 10, 6) == 4
  expect [11, 12, 13].map(day => forecast_in(year, :persistence, day, 1)) == [9, 9, 12]
  expect forecast_in(year, :persistence, 2, 3) is none
}

test "a correction is measured up to the day of issue, and not the day that's forecast" {
  var year = steady_year(60, [0; 5])
  year.days[40].reading = Reading { high: 100 + 280 }
  corrected: Entrant = :blend(Blend { ..plain_average, removes_bias: [true; 5] })
  expect [40, 43, 44].map(day => forecast_in(year, corrected, day, 4)) == [100, 100, 110]
}

test "a blend uses its near shares up to three days ahead" {
  year = steady_year(20, [10, 20, 30, 40, 50])
  blend = Blend.uncorrected(Shares.only(:atlas)).with_shares(:distant, Shares.only(:elder))
  expect [3, 4].map(lead => forecast_in(year, :blend(blend), 10, lead)) == [110, 150]
}

test "rewriting the readings that hadn't arrived changes no briefing in the real year" {
  (day, lead) = (each(7, 56, 163, 279, 281), each(1, 6))
  year = made_up_year()
  var rewritten = copy year
  for at, edit record in rewritten.days {
    if record.reading is some(reading) and at + reading.days_late > day - lead {
      record.reading = Reading { ..reading, high: 900 }
    }
  }

  expect briefing_for(year, day, lead) is not none
  expect briefing_for(rewritten, day, lead) == briefing_for(year, day, lead)
}
