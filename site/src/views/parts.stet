// Small pieces that several panels use.
import ../focus
import ../rules/blend { Blend }
import ../rules/contest { Score }
import ../rules/models { Model, Range }
import ../rules/shares { Shares }
import ./words { gain_text }

// A model's name, with its color.
pub view ModelName(model: Model) {
  <span class="model-name model-{model.name}">{model.label}</span>
}

// A bar that's divided as the shares are.
pub view ShareBar(shares: Shares) {
  <span
    class="share-bar"
    role="img"
    aria-label={shares_text(shares)}
    data-tip={shares_text(shares)}
  >
    for model in Model.all {
      <span class="model-{model.name}" style.width="{shares.of(model)}%"></span>
    }
  </span>
}

fn shares_text(shares: Shares) -> Text {
  present = Model.all.filter(model => shares.of(model) > 0)
  present.map(model => "{model.label} {shares.of(model)}%").join(", ")
}

pub view RangeChoice() {
  <div class="segmented" role="group" aria-label="Days to look at">
    for range in Range.all {
      <button aria-pressed={range == focus.range} on.click={focus.show_range(range)}>
        {range.label}
      </button>
    }
  </div>
}

// None stands for near and distant days together.
pub view RangeFilter(edit range: Range?) {
  <div class="segmented" role="group" aria-label="Forecasts to score">
    <button aria-pressed={@range is none} on.click={@range = none}>"Both"</button>
    for choice in Range.all {
      <button aria-pressed={@range == choice} on.click={@range = choice}>{choice.label}</button>
    }
  </div>
}

// A blend at a glance, with its near shares above its distant ones.
pub view Recipe(blend: Blend) {
  live corrected = Model.all.filter(model => blend.corrects(model)).map(model => model.label)

  <div class="recipe">
    <ShareBar shares={blend.near}/>
    <ShareBar shares={blend.distant}/>
    if not @corrected.is_empty() { <small>"Bias removed: {@corrected.join(", ")}"</small> }
  </div>
}

pub view GainBadge(score: Score, average: Score, ...span) {
  <span
    class="badge"
    class.success={score.squares < average.squares}
    class.warning={score.squares > average.squares}
    ...
  >
    {gain_text(score, average)}
  </span>
}
