// Fits a blend on the first part of the year, and tests it on the rest.
import fields
import extra/data_table
import ../fitting
import ../rules/blend { Blend }
import ../rules/fair_test { tuning_months }
import ../rules/models { Model, Range }
import ../workbench
import ./fair_lesson { Lesson }
import ./fair_ranking { FairRanking }
import ./fair_split { SplitChart }

pub view FairPanel() {
  <header class="intro">
    <div>
      <h2>"Does tuning pay on days it hasn't seen?"</h2>
      <p>"Forecasters fit on the past, and verify on what comes after."</p>
    </div>
    <label>
      "Last tuning month"
      <select value={fitting.month} on.change={fitting.pick(value)}>
        for month in tuning_months { <option value={month.name}>{month.label}</option> }
      </select>
    </label>
  </header>
  <SplitChart cutoff={fitting.cutoff}/>
  <section>
    <h3>"The fitted blend"</h3>
    <Fitted blend={fitting.blend}/>
  </section>
  <section>
    <h3>"Ranked on the test days"</h3>
    <FairRanking/>
  </section>
  <section>
    <h3>"Promised and delivered"</h3>
    <Lesson/>
  </section>
}

data Row { range: Range }
Row is fields.Fields

view Fitted(blend: Blend) {
  live columns = [data_table.column("range", "Days", has_data: false)] + Model.all.map(
    model => data_table.column(model.name, model.label, numeric: true, has_data: false)
  )
  live table =
    data_table.table(Range.all.map(range => Row { range }), row => row.range.name, @columns)

  <p id="fitted-switches">
    "These shares, in steps of 10%, do best on the tuning days with your switches: {switches_text(blend)}."
  </p>
  <data_table.Table
    table={@table}
    label="The fitted blend's shares"
    cards={false}
    class="fitted tight"
  >
    view cell(row, field) {
      if Model.from_name(field) is some(model) {
        "{blend.shares(row.range).of(model)}%"
      } else {
        <strong>{row.range.label}</strong>
      }
    }
  </data_table.Table>
  <div class="row">
    <button on.click={workbench.load(blend)}>"Put it on the sliders"</button>
    <span class="muted" role="status">
      if blend == workbench.blend { "It's on the sliders now." }
    </span>
  </div>
}

fn switches_text(blend: Blend) -> Text {
  names = Model.all.filter(model => blend.corrects(model)).map(model => model.label)
  if names.is_empty() { "no bias removed" } else { "bias removed from {names.join(", ")}" }
}
