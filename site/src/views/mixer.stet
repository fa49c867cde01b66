// The sliders, their locks and the switches.
import icons { Icon }
import widgets/toasts
import ../dataset
import ../focus
import ../rules/bias { window_days }
import ../rules/models { Model, Range }
import ../rules/shares { Percent }
import ../workbench
import ./parts { ModelName, ShareBar }
import ./save_form { SaveForm }
import ./words { error_text }

pub view Mixer() {
  <section class="mixer panel" aria-labelledby="mixer-title">
    <header>
      <h2 id="mixer-title">"Your blend"</h2>
      <strong class="readout">{error_text(workbench.score)}</strong>
      <button class="ghost small" disabled={not workbench.can_undo} on.click={workbench.go_back()}>
        <Icon name={icons.undo_2}/>"Undo"
      </button>
      <button class="small" on.click={workbench.share_equally()}>"Equal shares"</button>
    </header>
    <div class="ranges">
      for range in Range.all {
        <div>
          <p><strong>{range.label}</strong>" "<span class="muted">"{range.span} ahead"</span></p>
          <ShareBar shares={workbench.blend.shares(range)}/>
        </div>
      }
    </div>
    for model in Model.all { <Channel model={model}/> }
    <p class="note">
      "A lock holds its share, and the other sliders stop at what's left. "
      "Bias is a model's mean miss over the last {window_days} days, as known when the forecast was "
      "issued. When a model is missing, its share passes to the others in proportion. "
      "“Alone” has the other models standing in on a model's missing days."
    </p>
    <SaveForm blend={workbench.blend} on.saved={celebrate()}/>
  </section>
}

fn celebrate() {
  focus.show_saved(workbench.blend)
  toasts.show("Saved to the leaderboard.", kind: :success)
}

// The model's error by itself, and what its switch makes of that.
fn alone_text(model: Model) -> Text {
  plain = error_text(dataset.model_scores[Int(model)])
  if not workbench.blend.corrects(model) { return plain }
  "{plain} → {error_text(dataset.corrected_scores[Int(model)])}"
}

view Channel(model: Model) {
  <div class="channel model-{model.name}">
    <div class="about">
      <div>
        <ModelName model={model}/>
        <span class="alone">" {alone_text(model)} alone"</span>
        <small>{model.character}</small>
      </div>
      <label class="correction">
        "Remove bias"
        <input
          type="checkbox"
          role="switch"
          aria-label="Remove bias from {model.label}"
          checked={workbench.blend.corrects(model)}
          on.change={workbench.set_correction(model, checked)}
        />
      </label>
    </div>
    for range in Range.all { <ShareSlider model={model} range={range}/> }
  </div>
}

view ShareSlider(model: Model, range: Range) {
  live share = workbench.blend.shares(range).of(model)
  live is_locked = workbench.sliders.is_locked(range, model)

  <div class="slider">
    <SliderInput model={model} range={range} share={@share} is_locked={@is_locked}/>
    <button
      class="lock plain"
      aria-label="Lock {model.label}'s {range.name} share"
      aria-pressed={@is_locked}
      on.click={workbench.toggle_lock(range, model)}
    >
      <Icon name={if @is_locked { icons.lock } else { icons.lock_open }}/>
      <span
        class="share-{range.name}"
        class.muted={@share == 0 and not @is_locked}
        aria-hidden="true"
      >
        "{@share}%"
      </span>
    </button>
  </div>
}

// Passes the browser's events on to the workbench, which decides what they mean.
view SliderInput(model: Model, range: Range, share: Percent, is_locked: Bool) {
  live gestures = workbench.gestures(range, model)

  <input
    type="range"
    min="0"
    max="100"
    aria-label="{model.label}, {range.name}"
    aria-valuetext={if is_locked { "{share}%, locked" } else { "{share}%" }}
    disabled={is_locked}
    style.--filled="{share}%"
    value={share}
    on.input={@gestures.move_to(value)}
    on.pointerdown={@gestures.press(event.id)}
    on.pointerup={@gestures.release(event.id)}
    on.pointercancel={@gestures.begin_scroll(event.id)}
    on.touchend={@gestures.end_touch()}
    on.touchcancel={@gestures.end_touch()}
    on.keydown={@gestures.press_key(event.key)}
    on.keyup={@gestures.release_key()}
    on.blur={@gestures.leave()}
  />
}
