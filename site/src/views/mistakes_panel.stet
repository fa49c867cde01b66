// Shows which models tend to make the same mistakes, and looks closely at one pair.
import ../dataset
import ../focus
import ../rules/mistakes { Arrows, Misses }
import ../rules/models { Model }
import ../workbench
import ./axis { Axis, Frame, Point }
import ./parts { ModelName, RangeChoice }
import ./plot { Pin, Plot, Stroke }
import ./words { correlation_text, degrees_text }

data Pair { first: Model, second: Model }

var chosen = Pair { first: :atlas, second: :elder }

fn misses_of(pair: Pair) -> Misses {
  Misses.between(dataset.contest, workbench.blend, focus.range, pair.first, pair.second)
}

pub view MistakesPanel() {
  live misses = misses_of(@chosen)
  live arrows = @misses.arrows()

  <header class="intro">
    <div>
      <h2>"Which models make the same mistakes?"</h2>
      <p>
        "Averaging can't cancel a mistake that both models make. Pick a pair to see how their "
        "misses go together. Your bias corrections are applied."
      </p>
    </div>
    <RangeChoice/>
  </header>
  <p class="verdict" id="verdict">{verdict(@chosen, @arrows)}</p>
  <div class="figures">
    <figure>
      <h3>"Correlation of misses"</h3>
      <Matrix/>
      <figcaption class="note">
        "At +1 two models always err together. At 0 their errors are unrelated."
      </figcaption>
    </figure>
    <figure>
      <h3>"Each dot is one forecast"</h3>
      <Scatter misses={@misses}/>
      <figcaption class="note" id="opposed">
        "In the shaded corners, one was too warm and the other too cold. That's "
        "{@misses.percent_opposed().to_fixed(0)}% of the {@misses.pairs.size.with_commas()} "
        "forecasts that both made."
      </figcaption>
    </figure>
    <figure>
      <h3>"Their errors as arrows"</h3>
      <Triangle arrows={@arrows}/>
      <figcaption class="note">
        "Length is error, and the angle opens as their misses differ. Every mix of the two ends on "
        "the dashed line."
      </figcaption>
    </figure>
  </div>
}

fn verdict(pair: Pair, arrows: Arrows) -> Text {
  (first, second) = (pair.first.label, pair.second.label)
  alone = "When both ran, {first}'s error was {degrees_text(arrows.first)} and {second}'s was {degrees_text(arrows.second())}."
  share = (arrows.best_share() * 100.0).round().to_int_clamped()
  match share {
    0 => "{alone} No mix beats {first} alone, since {second} errs the same way, only more."
    100 => "{alone} No mix beats {second} alone, since {first} errs the same way, only more."
    else => "{alone} Their best mix, {100 - share}% {first} and {share}% {second}, has {degrees_text(arrows.error(arrows.best_share()))}."
  }
}

// Each pair appears once, below the diagonal.
view Matrix() {
  <div class="matrix" role="group" aria-label="Pairs of models">
    for second in Model.all[1..] {
      <ModelName model={second}/>
      for first in Model.all[..Model.all.size - 1] {
        if Int(first) < Int(second) { <Cell pair={Pair { first, second }}/> } else { <span></span> }
      }
    }
    <span></span>
    for first in Model.all[..Model.all.size - 1] { <span class="column-name">{first.label}</span> }
  </div>
}

view Cell(pair: Pair) {
  live correlation = misses_of(pair).correlation()

  <button
    class="plain cell"
    class.opposed={@correlation < 0.0}
    style.--strength="{70.0 * @correlation.abs()}%"
    aria-label="{pair.first.label} and {pair.second.label}: {correlation_text(@correlation)}"
    aria-pressed={pair == @chosen}
    on.click={@chosen = pair}
  >
    {correlation_text(@correlation)}
  </button>
}

view Scatter(misses: Misses) {
  live reach = F64(misses.pairs.map(((a, b)) => max(a.abs(), b.abs())).max() else 0) / 10.0
  live axis = Axis.degrees([-@reach, @reach])
  live frame = Frame { x: @axis, y: @axis }
  live points = misses.pairs.map(((a, b)) => Point { x: F64(a) / 10.0, y: F64(b) / 10.0 })

  <Plot
    frame={@frame}
    label="{@chosen.second.label}'s misses against {@chosen.first.label}'s"
    class="scatter"
  >
    <Stroke path={@frame.dots(@points)} width={3.0} class="cloud tone-observed"/>
    <span class="y-name"><ModelName model={@chosen.second}/></span>
    <span class="x-name"><ModelName model={@chosen.first}/></span>
  </Plot>
}

// Both axes have the same scale, or the angle would be wrong.
fn frame_around(arrows: Arrows) -> Frame {
  (left, right) = (min(0.0, arrows.second_x), max(arrows.first, arrows.second_x))
  half = max(right - left, arrows.second_y) * 0.62
  (x, y) = ((left + right) / 2.0, arrows.second_y / 2.0)
  Frame { x: Axis { low: x - half, high: x + half }, y: Axis { low: y - half, high: y + half } }
}

view Triangle(arrows: Arrows) {
  live frame = frame_around(arrows)
  live first = tip(arrows, 0.0)
  live second = tip(arrows, 1.0)
  live best = tip(arrows, arrows.best_share())

  <Plot frame={@frame} label="The two models' errors, and their best mix's" class="triangle">
    <Stroke path={@frame.line([@first, @second])} width={1.5} class="mixes tone-average"/>
    <Stroke path={@frame.arrow(@first)} width={3.0} class="model-{@chosen.first.name}"/>
    <Stroke path={@frame.arrow(@second)} width={3.0} class="model-{@chosen.second.name}"/>
    if 0.005 <= arrows.best_share() < 0.995 {
      <Stroke path={@frame.arrow(@best)} width={3.0} class="tone-blend"/>
      <Pin frame={@frame} at={@best} class="beside">"Best mix"</Pin>
    }
    <Pin frame={@frame} at={@first} class="below"><ModelName model={@chosen.first}/></Pin>
    <Pin frame={@frame} at={@second} class="above"><ModelName model={@chosen.second}/></Pin>
  </Plot>
}

fn tip(arrows: Arrows, share: F64) -> Point {
  (x, y) = arrows.tip(share)
  Point { x, y }
}
