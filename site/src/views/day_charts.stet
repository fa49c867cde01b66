// The year's misses and one month's forecasts. Pressing or dragging on either picks a day.
import ../rules/calendar { Month, month_of }
import ../rules/diary { Entry }
import ../rules/models { Model }
import ../rules/year { Tenths }
import ../workbench
import ./axis { Axis, Frame, Point, Tick }
import ./parts { ModelName }
import ./plot { Band, Legend, Plot, Stroke }

fn point_of(entry: Entry, tenths: Tenths?) -> Point? {
  Point { x: F64(entry.day), y: F64(try tenths) / 10.0 }
}

// Each day is a column, with its marks in the middle.
fn axis_of(entries: [Entry], ticks: List<Tick>) -> Axis {
  low = F64(entries[0].day) - 0.5
  Axis { low, high: low + F64(entries.size), ticks }
}

// A path with an upright stroke from zero to each miss.
fn spikes(frame: Frame, misses: [Point]) -> Text {
  misses.map(miss => frame.line([Point { x: miss.x, y: 0.0 }, miss])).join("")
}

pub view YearChart(entries: [Entry], day: Size, on.pick: Int) {
  live misses = entries.filter_map(entry => point_of(entry, entry.miss(workbench.blend)))
  live months =
    Month.all.map(month => Tick { at: F64(month.first + 15), label: month.short_label() })

  // The scale holds still while the sliders move, unless a miss would be cut off.
  live reach = max(8.0, (@misses.map(miss => miss.y.abs()).max() else 0.0).ceil())
  live frame = Frame { x: axis_of(entries, @months), y: Axis.around_zero(@reach) }

  <Plot frame={@frame} label="Your blend's miss on each day of the year" class="year">
    <Band frame={@frame} first={month_of(day).first} length={month_of(day).length} class="month"/>
    <Band frame={@frame} first={day} length={1} class="chosen"/>
    <Stroke
      path={spikes(@frame, @misses.filter(miss => miss.y > 0.0))}
      width={1.5}
      class="too-warm"
    />
    <Stroke
      path={spikes(@frame, @misses.filter(miss => miss.y < 0.0))}
      width={1.5}
      class="too-cold"
    />
    <span class="side too-warm">"Too warm"</span>
    <span class="side too-cold">"Too cold"</span>
    <Picker entries={entries} on.pick={on.pick(value)}/>
  </Plot>
}

pub view MonthChart(entries: [Entry], day: Size, on.pick: Int) {
  live highs = entries.filter_map(entry => point_of(entry, entry.high))
  live blended = entries.map(entry => point_of(entry, entry.forecast(workbench.blend)))
  live lines = Model.all.map(
    model => entries.map(entry => point_of(entry, entry.value(model, workbench.blend)))
  )
  live dates =
    [1, 5, 10, 15, 20, 25].map(date => Tick { at: F64(entries[date - 1].day), label: "{date}" })
  live frame = Frame {
    x: axis_of(entries, @dates),
    y: Axis.degrees(
      (@highs + @lines.flat_map(line => line.filter_map(it => it))).map(point => point.y)
    ),
  }

  <Plot frame={@frame} label="Forecasts and readings in {month_of(day).label}" class="forecasts">
    for entry in entries key entry.day {
      if not entry.is_scored {
        <Band frame={@frame} first={entry.day} length={1} class="unscored"/>
      }
    }
    <Band frame={@frame} first={day} length={1} class="chosen"/>
    for model in Model.all {
      <Stroke path={@frame.line(@lines[Int(model)])} width={1.2} class="faint model-{model.name}"/>
    }
    <Stroke path={@frame.line(@blended)} width={3.0} class="tone-blend"/>
    <Stroke path={@frame.dots(@highs)} width={7.0} class="tone-observed"/>
    <Picker entries={entries} on.pick={on.pick(value)}/>
  </Plot>
  <Legend>
    <span class="key reading">"Observed"</span>
    <span class="key blended">"Your blend"</span>
    for model in Model.all { <ModelName model={model}/> }
    <span class="key left-out">"Not scored"</span>
  </Legend>
}

view Picker(entries: [Entry], on.pick: Int) {
  var is_pressed = false

  fn pick(fraction: F64) {
    column = (fraction * F64(entries.size)).floor().to_int_clamped(0, entries.size - 1)
    on.pick(entries[column].day)
  }

  <div
    class="picker"
    on.pointerdown={
      if event.button != 0 { return }
      @is_pressed = true
      pick(event.x / event.width)
    }
    on.pointermove={if @is_pressed { pick(event.x / event.width) }}
    on.pointerup={@is_pressed = false}
    on.pointercancel={@is_pressed = false}
  ></div>
}
