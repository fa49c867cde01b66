// How the blend's forecast for one day was put together.
import fields
import extra/data_table
import ../dataset
import ../rules/bias { fewest_errors }
import ../rules/blend { Panel }
import ../rules/calendar { date_text }
import ../rules/diary { Entry, Evidence, Exclusion, evidence_for }
import ../rules/models { Lead, Model, range_of }
import ../rules/year { Tenths }
import ../workbench
import ./parts { ModelName }
import ./words { difference_text, temperature_text }

pub view DaySheet(entry: Entry, lead: Lead) {
  <section class="sheet" aria-labelledby="date">
    <header>
      <div>
        <h3 id="date">{date_text(entry.day)}</h3>
        <p class="note" id="issued">
          "Issued on the evening of {date_text(Int(entry.day) - lead)}"
        </p>
      </div>
      <dl>
        <div><dt>"Observed"</dt><dd>{temperature_text(entry.high)}</dd></div>
        <div class="own">
          <dt>"Your blend"</dt><dd>{temperature_text(entry.forecast(workbench.blend))}</dd>
        </div>
        <div><dt>"Miss"</dt><dd>{difference_text(entry.miss(workbench.blend))}</dd></div>
        <div>
          <dt>"Tomorrow = today"</dt><dd>{temperature_text(entry.briefing?.latest_high)}</dd>
        </div>
      </dl>
    </header>
    if entry.exclusion(dataset.year) is some(reason) {
      <p class="remark" id="exclusion">
        "This day isn't scored for anyone, because {explain(reason)}."
      </p>
    }
    if entry.briefing is some(briefing) {
      if handover(briefing.panel, lead) is some(text) { <p class="remark" id="handover">{text}</p> }
      <Workings panel={briefing.panel} lead={lead}/>
      <Readings day={entry.day} lead={lead}/>
    }
  </section>
}

table explain(reason: Exclusion) -> Str {
  :no_reading => "the station's reading was lost"
  :too_early  => "its earliest forecast was issued before there were any readings"
  :no_model   => "a power cut stopped every model on one of the six evenings before it"
}

// Says where the missing models' shares went.
fn handover(panel: Panel, lead: Lead) -> Text? {
  missing = Model.all.filter(model => not panel.has(model))
  if missing.is_empty() { return none }

  opening = "{missing.map(model => model.label).join(" and ")} didn't run"
  match missing.sum(model => workbench.blend.shares(range_of(lead)).of(model)) {
    0 => "{opening}, but had no share to pass on."
    100 => "{opening}, and no other model has a share, so the others count equally."
    freed => "{opening}, so {freed}% passes to the others, in proportion to their shares."
  }
}

data Row { model: Model, forecast: Tenths?, bias: Tenths?, value: Tenths?, share: Int, weight: F64 }
Row is fields.Fields

fn rows_for(panel: Panel, lead: Lead) -> List<Row> {
  shares = workbench.blend.shares(range_of(lead))
  weights = panel.weights(shares)
  Model.all.map(model => Row {
    model,
    forecast: panel.call(model)?.forecast,
    bias: panel.call(model)?.bias,
    value: panel.value(model, workbench.blend),
    share: shares.of(model),
    weight: 100.0 * F64(weights[Int(model)]) / F64(weights.sum()),
  })
}

view Workings(panel: Panel, lead: Lead) {
  live columns = [
    data_table.column("model", "Model"),
    data_table.column("forecast", "Forecast"),
    data_table.column("bias", "Recent bias"),
    data_table.column("value", "Goes in as"),
    data_table.column("share", "Your share"),
    data_table.column("weight", "Share that day"),
  ]
  live table = data_table.table(rows_for(panel, lead), row => row.model.name, @columns)

  <data_table.Table
    table={@table}
    label="The blend's workings"
    cards={false}
    class="workings tight"
  >
    view cell(row, field) {
      match field {
        "model" => <ModelName model={row.model}/>
        "forecast" => if row.forecast is none {
          "Missing"
        } else {
          "{temperature_text(row.forecast)}"
        }
        "bias" => <span class.muted={not workbench.blend.corrects(row.model)}>
          {difference_text(row.bias)}
        </span>
        "value" => "{temperature_text(row.value)}"
        "share" => "{row.share}%"
        else => <strong>"{row.weight.to_fixed(1)}%"</strong>
      }
    }
  </data_table.Table>
}

view Readings(day: Size, lead: Lead) {
  live evidence = evidence_for(dataset.year, day, lead)

  <h3 class="evidence-title">"What a bias correction could know"</h3>
  <div class="evidence" aria-hidden="true">
    for (at, kind) in @evidence key at {
      <span class="reading-{kind.name}" data-tip="{date_text(at)}: {kind.label}"></span>
    }
  </div>
  <ul class="tally">
    for kind in Evidence.all {
      count = @evidence.count(((_, other)) => other == kind)
      if count > 0 {
        <li><span class="reading-{kind.name}"></span>"{count} {kind.label}"</li>
      }
    }
  </ul>
  <p class="note">
    "Each box is one day's reading, up to {date_text(day)}. Only those that had arrived are used, "
    "and a model's bias counts as zero until {fewest_errors} of its forecasts have been checked."
  </p>
}
