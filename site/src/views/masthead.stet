// The title, under a stripe for each day of the year.
import browser
import icons { Icon }
import ../dataset
import ../rules/calendar { days_in_year }
import ../rules/spreadsheet { as_csv }
import ../rules/year { Temperature }

pub view Masthead() {
  <svg class="stripes" viewBox="0 0 {days_in_year} 1" preserveAspectRatio="none" aria-hidden="true">
    for day, record in dataset.year.days key day {
      reading = record.reading else continue

      // A stripe is wide enough to run on under the next days, which hides the lost readings.
      <rect
        x={day}
        width="4"
        height="1"
        fill="hsl({hue(reading.high)} 72% {lightness(reading.high)}%)"
      />
    }
  </svg>
  <header class="masthead">
    <h1>"Blending Weather Forecasts"</h1>
    <p>"Five models, one made-up year. Can your mix beat them all?"</p>
    <button
      class="ghost small"
      on.click={Files.download(File([as_csv(dataset.year)], "forecasts.csv"))}
    >
      <Icon name={icons.download}/>"Download the data"
    </button>
  </header>
}

// Days are blue below this and red above it, and darker the further they are from it.
const mild = 145

fn hue(high: Temperature) -> Int {
  if high < mild { 212 } else { 10 }
}

fn lightness(high: Temperature) -> Int { max(25, 92 - (Int(high) - mild).abs() * 2 / 5) }
