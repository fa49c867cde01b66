// Fits a blend on the first part of the year, and tests it on the rest.
import ../fitting
import ../rules/fair_test { tuning_months }
import ./fair_split { SplitChart }

pub view FairPanel() {
  <header class="intro">
    <div>
      <h2>"Does tuning pay on days it hasn't seen?"</h2>
      <p>"Forecasters fit on the past, and verify on what comes after."</p>
    </div>
    <label>
      "Last tuning month"
      <select value={fitting.month} on.change={fitting.pick(value)}>
        for month in tuning_months { <option value={month.name}>{month.label}</option> }
      </select>
    </label>
  </header>
  <SplitChart cutoff={fitting.cutoff}/>
}
