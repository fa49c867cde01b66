// Small pieces that several panels use.
import ../focus
import ../rules/models { Model, Range }
import ../rules/shares { Shares }

// A model's name, with its color.
pub view ModelName(model: Model) {
  <span class="model-name model-{model.name}">{model.label}</span>
}

// A bar that's divided as the shares are.
pub view ShareBar(shares: Shares) {
  <span class="share-bar" role="img" aria-label={shares_text(shares)}>
    for model in Model.all {
      <span class="model-{model.name}" style.width="{shares.of(model)}%"></span>
    }
  </span>
}

pub fn shares_text(shares: Shares) -> Text {
  present = Model.all.filter(model => shares.of(model) > 0)
  present.map(model => "{model.label} {shares.of(model)}%").join(", ")
}

pub view RangeChoice() {
  <div class="segmented" role="group" aria-label="Days to look at">
    for range in Range.all {
      <button aria-pressed={range == focus.range} on.click={focus.show_range(range)}>
        {range.label}
      </button>
    }
  </div>
}

// None stands for near and distant days together.
pub view RangeFilter(edit range: Range?) {
  <div class="segmented" role="group" aria-label="Forecasts to score">
    <button aria-pressed={@range is none} on.click={@range = none}>"Both"</button>
    for choice in Range.all {
      <button aria-pressed={@range == choice} on.click={@range = choice}>{choice.label}</button>
    }
  </div>
}
