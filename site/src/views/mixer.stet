// The sliders, their locks and the switches.
import icons { Icon }
import widgets/toasts
import ../dataset
import ../focus
import ../rules/bias { window_days }
import ../rules/models { Model, Range }
import ../workbench { Means }
import ./parts { ModelName, ShareBar }
import ./presses
import ./save_form { SaveForm }
import ./words { error_text }

pub view Mixer() {
  <section class="mixer panel" aria-labelledby="mixer-title">
    <header>
      <h2 id="mixer-title">"Your blend"</h2>
      <strong class="readout">{error_text(workbench.score)}</strong>
      <button class="ghost small" disabled={not workbench.can_undo} on.click={workbench.go_back()}>
        <Icon name={icons.undo_2}/>"Undo"
      </button>
      <button class="small" on.click={workbench.share_equally()}>"Equal shares"</button>
    </header>
    <div class="ranges">
      for range in Range.all {
        <div>
          <p><strong>{range.label}</strong>" "<span class="muted">"{range.span} ahead"</span></p>
          <ShareBar shares={workbench.blend.shares(range)}/>
        </div>
      }
    </div>
    for model in Model.all { <Channel model={model}/> }
    <p class="note">
      "A lock holds its share, and the other sliders stop at what's left. "
      "Bias is a model's mean miss over the last {window_days} days, as known when the forecast was "
      "issued. When a model is missing, its share passes to the others in proportion. "
      "“Alone” has the other models standing in on a model's missing days."
    </p>
    <SaveForm blend={workbench.blend} on.saved={celebrate()}/>
  </section>
}

fn celebrate() {
  focus.show_saved(workbench.blend)
  toasts.show("Saved to the leaderboard.", kind: :success)
}

// The model's error by itself, and what its switch makes of that.
fn alone_text(model: Model) -> Text {
  plain = error_text(dataset.model_scores[Int(model)])
  if not workbench.blend.corrects(model) { return plain }
  "{plain} → {error_text(dataset.corrected_scores[Int(model)])}"
}

view Channel(model: Model) {
  <div class="channel model-{model.name}">
    <div class="about">
      <div>
        <ModelName model={model}/>
        <span class="alone">" {alone_text(model)} alone"</span>
        <small>{model.character}</small>
      </div>
      <label class="correction">
        "Remove bias"
        <input
          type="checkbox"
          role="switch"
          aria-label="Remove bias from {model.label}"
          checked={workbench.blend.corrects(model)}
          on.change={workbench.set_correction(model, checked)}
        />
      </label>
    </div>
    for range in Range.all { <ShareSlider model={model} range={range}/> }
  </div>
}

fn moves_a_slider(key: Str) -> Bool {
  key.starts_with("Arrow") or key is "Home" | "End" | "PageUp" | "PageDown"
}

view ShareSlider(model: Model, range: Range) {
  live share = workbench.blend.shares(range).of(model)
  live is_locked = workbench.sliders.is_locked(range, model)
  var means = Means.pointer

  // In a slanting scroll, Chromium goes on moving the slider until the finger lifts.
  var is_scrolling = false

  <div class="slider">
    <input
      type="range"
      min="0"
      max="100"
      aria-label="{model.label}, {range.name}"
      aria-valuetext={if @is_locked { "{@share}%, locked" } else { "{@share}%" }}
      disabled={@is_locked}
      style.--filled="{@share}%"
      value={@share}
      on.pointerdown={
        (@means, @is_scrolling) = (:pointer, false)
        presses.begin(event.id)
        workbench.end_step(range, model)
      }
      on.pointerup={presses.end(event.id)}
      on.pointercancel={
        @is_scrolling = true
        presses.take_back(event.id)
      }
      on.touchend={@is_scrolling = false}
      on.touchcancel={@is_scrolling = false}
      on.keydown={if moves_a_slider(event.key) { (@means, @is_scrolling) = (:keys, false) }}
      on.keyup={@means = :pointer}
      on.blur={workbench.end_step(range, model)}
      on.input={
        if @is_scrolling { return }
        workbench.slide(range, model, value, @means)
        focus.show_range(range)
      }
    />
    <button
      class="lock plain"
      aria-label="Lock {model.label}'s {range.name} share"
      aria-pressed={@is_locked}
      on.click={workbench.toggle_lock(range, model)}
    >
      <Icon name={if @is_locked { icons.lock } else { icons.lock_open }}/>
      <span
        class="share-{range.name}"
        class.muted={@share == 0 and not @is_locked}
        aria-hidden="true"
      >
        "{@share}%"
      </span>
    </button>
  </div>
}
