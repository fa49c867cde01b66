// The year's raw numbers as CSV, for students who want to check the page or go beyond it.
import csv
import ./models { Model, longest_lead }
import ./year { Tenths, Year }

// There's a row for each day and lead. Days count from 1, and whatever is missing is blank.
pub fn as_csv(year: Year) -> Text {
  var writer = csv.Writer.for_programs(',', line_ending: :lf)
  writer.write_row(["day", "lead", "observed", "days_late"] + Model.all.map(model => model.name))
  for day, record in year.days {
    days_late = record.reading.map(reading => "{reading.days_late}") else ""
    for lead in 1..=longest_lead {
      forecasts = Model.all.map(model => in_degrees(year.forecast(day, lead, model)))
      writer.write_row(
        ["{day + 1}", "{lead}", in_degrees(record.reading?.high), days_late] + forecasts
      )
    }
  }

  writer.take_text()
}

fn in_degrees(given: Tenths?) -> Text {
  if given is some(tenths) { (F64(tenths) / 10.0).to_fixed(1) } else { "" }
}
