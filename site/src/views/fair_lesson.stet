// Charts what each month's fit promised on its tuning days, and what it delivered on its test days.
import fields
import extra/data_table
import ../dataset
import ../fitting
import ../rules/blend { Blend }
import ../rules/briefing { plain_average }
import ../rules/calendar { Month }
import ../rules/contest { Period, Scope }
import ../rules/fair_test { cutoff_after, tuning_months }
import ./axis { Axis, Frame, Point, Tick }
import ./plot { Band, Legend, Plot, Stroke }
import ./words { percent_text }

data Gains { month: Month, tuning: F64, test: F64 }
Gains is fields.Fields

fn gain_in(period: Period, blend: Blend) -> F64 {
  average = dataset.contest.score(:blend(plain_average), scope: Scope { period })
  dataset.contest.score(:blend(blend), scope: Scope { period }).gain_over(average)
}

pub view Lesson() {
  live gains = tuning_months.map(month => {
    (blend, cutoff) = (fitting.blends[Int(month)], cutoff_after(month))
    Gains { month, tuning: gain_in(:tuning(cutoff), blend), test: gain_in(:test(cutoff), blend) }
  })

  live chosen = @gains[Int(fitting.month)]

  <p id="lesson" role="status">
    "Tuned to the end of {@chosen.month.label}, the fit promised a gain of "
    "{percent_text(@chosen.tuning)} on the plain average, and delivered {percent_text(@chosen.test)}."
  </p>
  <div class="lesson">
    <div>
      <Chart gains={@gains}/>
      <Legend class="lines">
        <span class="tone-tuning">"Promised on tuning days"</span>
        <span class="tone-test">"Delivered on test days"</span>
      </Legend>
      <p class="note">
        "Each month has its own fit and its own test days. A late month leaves few days to test on."
      </p>
    </div>
    <GainsTable gains={@gains}/>
  </div>
}

view Chart(gains: [Gains]) {
  live frame = Frame {
    x: Axis {
      low: -0.5,
      high: F64(gains.size) - 0.5,
      ticks: gains.map(it => Tick { at: F64(Int(it.month)), label: it.month.short_label() }),
    },
    y: Axis.covering(gains.flat_map(it => [0.0, it.tuning, it.test]), "%"),
  }

  <Plot
    frame={@frame}
    label="The fit's gains for each last tuning month, as in the table"
    class="gains"
  >
    <Band frame={@frame} first={Int(fitting.month)} length={1} class="chosen"/>
    <span class="zero" style.bottom="{@frame.y.percent(0.0)}%"><span>"Plain average"</span></span>
    <Series frame={@frame} gains={gains.map(it => it.tuning)} class="tone-tuning"/>
    <Series frame={@frame} gains={gains.map(it => it.test)} class="tone-test"/>
  </Plot>
}

view Series(frame: Frame, gains: [F64], ...div) {
  live points = List.filled_by(gains.size, i => Point { x: F64(i), y: gains[i] })

  <div ...>
    <Stroke path={frame.line(@points.map(point => some(point)))} width={2.0} class="trace"/>
    <Stroke path={frame.dots(@points)} width={6.0}/>
    <Stroke path={frame.dots([@points[Int(fitting.month)]])} width={11.0} class="now"/>
  </div>
}

view GainsTable(gains: List<Gains>) {
  live columns = [
    data_table.column("month", "Tuned to", sortable: false),
    data_table.column("tuning", "Promised", sortable: false),
    data_table.column("test", "Delivered", sortable: false),
  ]
  live table = data_table.table(gains, row => row.month.name, @columns)

  <data_table.Table table={@table} label="Each month's gains" cards={false} class="by-month tight">
    view cell(row, field) {
      match field {
        "month" => <span aria-current={row.month == fitting.month}>{row.month.label}</span>
        "tuning" => "{percent_text(row.tuning)}"
        else => "{percent_text(row.test)}"
      }
    }
  </data_table.Table>
}
