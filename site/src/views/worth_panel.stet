// Shows what each model's slider would do to the error, from one end to the other.
import fields
import icons { Icon }
import extra/data_table
import ../dataset
import ../focus
import ../rules/mistakes { Misses }
import ../rules/models { Model, Range }
import ../rules/shares { no_locks }
import ../rules/worth { Stop, Worth }
import ../workbench
import ./axis { Axis, Frame, Point, Tick, spread }
import ./parts { ModelName, RangeChoice }
import ./plot { Pin, Plot, Stroke }
import ./words { correlation_text, degrees_text, error_text }

data Row { model: Model, alone: F64, likeness: F64, share: Int, error: F64 }
Row is fields.Fields

live locks = workbench.sliders.locks(focus.range)

pub view WorthPanel() {
  live worths = Model.all.map(model => {
    share = workbench.blend.shares(focus.range).of(model)
    Worth(
      dataset.contest,
      workbench.start_of_slide(focus.range, model),
      focus.range,
      model,
      share,
      @locks,
    )
  })

  <header class="intro">
    <div>
      <h2>"Why a poor model can earn a share"</h2>
      if @worths.max_by(worth => worth.alone.squares) is some(worst) {
        <p id="moral">{moral(worst, focus.range)}</p>
      }
    </div>
    <RangeChoice/>
  </header>
  <Curves worths={@worths}/>
  <p class="note">
    "Each curve is your {focus.range.name} error as that model's slider goes from 0 to "
    if @locks == no_locks {
      "100%. "
    } else {
      "what the locks leave. A share that can't move is only a dot. "
    }
    "The dots are where the sliders are now, and anything below the dashed line would be better. "
    "A curve marked ↑ runs off the top"
    if @locks == no_locks { ", and ends at its “Error alone”." } else { "." }
  </p>
  <Advice worths={@worths}/>
}

fn moral(worst: Worth, range: Range) -> Text {
  (name, best) = (worst.model.label, worst.best())
  opening =
    "On {range.name} days {name} is the worst model, with an error of {error_text(worst.alone)}."
  if worst.is_held() {
    return "{opening} The locks hold its share at {best.share}%."
  }

  if best.share == 0 { return "{opening} In this blend, its best share is 0%." }

  "{opening} Yet with {best.share}% of it your error is {error_text(best.score)}, against "
    + "{error_text(worst.without())} without it. Its mistakes are unlike the others', so they partly cancel."
}

fn point_of(stop: Stop) -> Point { Point { x: F64(stop.share), y: stop.score.error() } }

// The lesson is in the dips, which a scale that reached the curves' far ends would flatten. So this
// stops as far above the blend's error as the deepest dip is below it, or 0.15° if that's more.
fn axis_around_dips(worths: [Worth]) -> Axis {
  now = worths[0].now.score.error()
  lowest = worths.map(worth => worth.best().score.error()).min() else now
  highest = worths.flat_map(worth => worth.stops.map(stop => stop.score.error())).max() else now
  Axis.degrees([lowest, min(highest, now + max(now - lowest, 0.15))])
}

view Curves(worths: [Worth]) {
  live frame = Frame {
    x: Axis {
      low: 0.0,
      high: 100.0,
      ticks: [0, 25, 50, 75, 100].map(n => Tick { at: F64(n), label: "{n}%" }),
    },
    y: axis_around_dips(worths),
  }

  live label_heights = spread(
    worths.map(worth => min(worth.far_end().error(), @frame.y.high)),
    0.065 * (@frame.y.high - @frame.y.low),
    floor: @frame.y.low,
  )
  live error_now = worths[0].now.score.error()

  <Plot frame={@frame} label="The blend's error against each model's share" class="curves">
    <div class="better" style.height="{@frame.y.percent(@error_now)}%">
      // A band that's too thin for its label goes without one.
      if @frame.y.percent(@error_now) > 7.5 { <span>"Better than your blend"</span> }
    </div>
    for i, worth in worths key worth.model {
      <div class="curve model-{worth.model.name}">
        <Stroke
          path={@frame.line(worth.stops.map(stop => some(point_of(stop))))}
          width={2.5}
          class="trace"
        />
        <Stroke path={@frame.dots([point_of(worth.now)])} width={11.0} class="now"/>
        <Pin frame={@frame} at={Point { x: 100.0, y: @label_heights[i] }} class="curve-name">
          <ModelName model={worth.model}/>
          if worth.far_end().error() > @frame.y.high { " ↑" }
          if @locks.has(worth.model) { " "<Icon name={icons.lock}/> }
        </Pin>
      </div>
    }
  </Plot>
}

fn row_for(worth: Worth, likeness: F64) -> Row {
  best = worth.best()
  Row {
    model: worth.model,
    alone: worth.alone.error(),
    likeness,
    share: best.share,
    error: best.score.error(),
  }
}

view Advice(worths: [Worth]) {
  live rows = worths.map(worth => {
    misses = Misses.against_rest(dataset.contest, workbench.blend, focus.range, worth.model)
    row_for(worth, misses.correlation())
  })

  live columns = [
    data_table.column("model", "Model"),
    data_table.column("alone", "Error alone"),
    data_table.column("likeness", "Errs like the rest"),
    data_table.column("share", "Best share"),
    data_table.column("error", "Error there"),
    data_table.column("try", "Try it", numeric: true, has_data: false),
  ]
  live table = data_table.table(@rows, row => row.model.name, @columns)

  <data_table.Table
    table={@table}
    label="What each model is worth"
    cards={false}
    class="advice tight"
  >
    view cell(row, field) {
      match field {
        "model" => <ModelName model={row.model}/>
        "alone" => "{degrees_text(row.alone)}"
        "likeness" => "{correlation_text(row.likeness)}"
        "share" => "{row.share}%"
        "error" => "{degrees_text(row.error)}"
        else => <TryButton model={row.model} share={row.share}/>
      }
    }
  </data_table.Table>
  <p class="note">
    "“Errs like the rest” is the correlation between a model's misses and those of your blend "
    "without it. Near +1, a model only repeats the others. Near 0 or below, it brings something new."
  </p>
}

view TryButton(model: Model, share: Int) {
  <button
    class="small"
    aria-label={
      if @locks.has(model) { "{model.label} is locked" } else { "Give {model.label} {share}%" }
    }
    disabled={share == workbench.blend.shares(focus.range).of(model)}
    on.click={workbench.jump(focus.range, model, share)}
  >
    if @locks.has(model) { "Locked" } else { "Use {share}%" }
  </button>
}
