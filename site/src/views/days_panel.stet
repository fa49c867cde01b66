// Walks through the year, a day at a time.
import icons { Icon }
import ../dataset
import ../focus
import ../rules/calendar { DayOfYear, Month, days_in_year, month_of }
import ../rules/diary { Entry, diary, evidence_for, next_day }
import ../rules/models { longest_lead }
import ./day_charts { MonthChart, YearChart }
import ./day_sheet { DaySheet }
import ../workbench

// Cirrus is down in the middle of February, which makes that a telling place to start.
var day: DayOfYear = 45

fn go_to(found: Size?) {
  if found is some(wanted) { @day = wanted }
}

fn worst_day(entries: [Entry]) -> Size? {
  entries.max_by(entry => entry.miss(workbench.blend).map(miss => miss.abs()) else -1)?.day
}

fn waited_for_a_reading(entry: Entry) -> Bool {
  evidence_for(dataset.year, entry.day, focus.lead).any(((_, kind)) => kind == :late)
}

pub view DaysPanel() {
  live entries = diary(dataset.year, dataset.contest, focus.lead)
  live month = month_of(@day)

  <header class="intro">
    <div>
      <h2>"What was forecast, and what happened"</h2>
      <p>"Press either chart to pick a day, and see how your blend was put together."</p>
    </div>
    <div class="segmented" role="group" aria-label="Days ahead">
      <span class="leads-label">"Days ahead"</span>
      for lead in 1..=longest_lead {
        <button
          aria-label="{lead.with_noun("day", "days")} ahead"
          aria-pressed={lead == focus.lead}
          on.click={focus.show_lead(lead)}
        >
          "{lead}"
        </button>
      }
    </div>
  </header>
  <YearChart entries={@entries} day={@day} on.pick={@day = value}/>
  <div class="row stepper">
    <select aria-label="Month" value={@month} on.change={@day = value.first}>
      for choice in Month.all { <option value={choice.name}>{choice.label}</option> }
    </select>
    <button class="icon" aria-label="Previous day" disabled={@day == 0} on.click={@day -= 1}>
      <Icon name={icons.chevron_left}/>
    </button>
    <button
      class="icon"
      aria-label="Next day"
      disabled={@day == days_in_year - 1}
      on.click={@day += 1}
    >
      <Icon name={icons.chevron_right}/>
    </button>
    <div class="row end jumps">
      <span class="muted">"Find"</span>
      <button class="small" on.click={go_to(worst_day(@entries))}>"My worst miss"</button>
      <button
        class="small"
        on.click={go_to(next_day(@entries, @day, entry => entry.lacks_a_model()))}
      >
        "A missing model"
      </button>
      <button class="small" on.click={go_to(next_day(@entries, @day, waited_for_a_reading))}>
        "A late reading"
      </button>
    </div>
  </div>
  <MonthChart
    entries={@entries[@month.first..@month.first + @month.length]}
    day={@day}
    on.pick={@day = value}
  />
  <DaySheet entry={@entries[@day]} lead={focus.lead}/>
}
