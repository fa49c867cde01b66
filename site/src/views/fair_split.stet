// Draws the tuning days and the test days along the year, and explains the gap between them.
import ../dataset
import ../rules/calendar { Month, date_text, days_in_year }
import ../rules/fair_test { Side, days_on }

pub view SplitChart(cutoff: Size) {
  live days = Side.all.map(side => days_on(side, dataset.contest, cutoff))

  <div
    class="timeline"
    role="img"
    aria-label="The year, split on the evening of {date_text(cutoff)}"
  >
    <svg viewBox="0 0 {days_in_year} 1" preserveAspectRatio="none">
      for side in Side.all {
        <path
          class="tone-{side.name}"
          d={@days[Int(side)].map(day => "M{day} 0h1v1h-1z").join("")}
        />
      }
    </svg>
    <span class="cutoff" style.left="{along(cutoff + 1)}%"><span>"Cutoff"</span></span>
    for month in Month.all {
      <span class="month" style.left="{along(month.first + 15)}%">{month.short_label()}</span>
    }
  </div>
  <ul class="sides">
    for side in Side.all {
      <li class="tone-{side.name}">
        <strong>"{@days[Int(side)].size} {side.label}"</strong>
        " "
        <span class="muted">{dates_text(@days[Int(side)])}</span>
      </li>
    }
  </ul>
  <p class="note" id="gap">
    "The cutoff is the evening of {date_text(cutoff)}. There's a gap because forecasts are issued up "
    "to six days ahead: the next five days had no reading to tune on, but already had forecasts from "
    "before the cutoff. "
    for day in @days[Int(Side.neither)] {
      if day <= cutoff and dataset.year.reading(day) is some(reading) {
        "The reading for {date_text(day)} only arrived on {date_text(day + reading.days_late)}. "
      }
    }
    "Blank days aren't scored on any tab."
  </p>
}

// How far along the year a day begins, in percent.
fn along(day: Int) -> F64 { 100.0 * F64(day) / F64(days_in_year) }

fn dates_text(days: [Size]) -> Text {
  (some(first), some(last)) = (days.min(), days.max()) else return ""
  "{date_text(first)} to {date_text(last)}"
}
