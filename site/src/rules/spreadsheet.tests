import ./fixtures { steady_year }
import ./year { Reading }

test "each day has a row for each lead, with blanks for what's missing" {
  var year = steady_year(2, [1, 2, 3, 4, -105])
  year.days[0].reading = Reading { high: 95, days_late: 2 }
  year.days[1].reading = none
  year.days[1].forecasts[5][2] = none
  lines = as_csv(year).trim().lines()
  expect lines.size == 13
  expect lines[0] == "day,lead,observed,days_late,atlas,boreal,cirrus,dynamo,elder"
  expect lines[1] == "1,1,9.5,2,10.1,10.2,10.3,10.4,-0.5"
  expect lines[12] == "2,6,,,10.1,10.2,,10.4,-0.5"
}
