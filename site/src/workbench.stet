// The blend that's on the sliders, its locks, and what counts as one step for Undo.
import storage
import extra/undo
import ./dataset
import ./focus
import ./rules/blend { Blend }
import ./rules/models { Lead, Model, Range }
import ./rules/shares { Percent, Shares }
import ./rules/sliders { Sliders }

// Each tab has its own draft, so that two blends can be compared side by side. It starts as the
// best model alone, since the first lesson is that this can be beaten.
live draft = storage.slot(
  "draft",
  Blend.alone(:atlas),
  area: :session,
  shows_notice: false,
  on.outside_change: follow_draft(),
)

// The slider that was moved last, and the shares from before it began to move. Every move starts
// again from those, so rounding doesn't build up, and sliding to 100 and back loses nothing.
data Grip { range: Range, model: Model, before: Shares }

type Means = pointer | keys

// All that changing the blend can change. It's one value, so that a scroll takes all of it back.
data Bench {
  sliders: Sliders,
  history: undo.History<Blend>,
  grip: Grip? = none,
  // The gripped slider's next move joins the last step for Undo if it's made by this means.
  joining_means: Means? = none,
}

// The draft can change under this page, as when Back returns to it after a link was opened in its
// tab. So the bench has a blend of its own, and such a change is loaded like any other.
var bench = Bench { sliders: Sliders(@draft.value), history: undo.History<Blend>.new() }

pub live sliders = @bench.sliders
pub live blend = @sliders.blend
pub live score = dataset.contest.score(:blend(@blend))
pub live can_undo = @bench.history.can_undo()

// The curves are slow to work out, so they follow this and not the whole bench.
live grip = @bench.grip

fn follow_draft() { load(@draft.value) }

fn show(next: Blend) {
  @bench.sliders.show(next)
  @draft.set(next)
}

fn held_shares(range: Range, model: Model) -> Shares? {
  held = try @grip
  if held.range == range and held.model == model { held.before } else { none }
}

fn shares_before(range: Range, model: Model) -> Shares {
  held_shares(range, model) else @blend.shares(range)
}

// The blend whose proportions the other models would keep if this slider were moved.
pub fn start_of_slide(range: Range, model: Model) -> Blend {
  @sliders.start_of_slide(range, model, shares_before(range, model))
}

pub fn toggle_lock(range: Range, model: Model) { @bench.sliders.toggle_lock(range, model) }

// Puts another blend on the sliders, as a step of its own for Undo.
pub fn load(next: Blend) {
  if next == @blend { return }
  @bench.history.record(@blend)
  @bench.grip = none
  show(next)
}

pub fn jump(range: Range, model: Model, share: Percent) {
  load(@sliders.slid(range, model, share, shares_before(range, model)))
}

pub fn set_correction(model: Model, is_on: Bool) { load(@blend.with_correction(model, is_on)) }

pub fn share_equally() { load(@blend.with_equal_shares()) }

pub fn go_back() {
  var earlier = copy @blend
  @bench.history.undo(edit earlier)
  @bench.grip = none
  show(earlier)
}

// Follows what's done to one slider. A drag is one step for Undo, and so is a run of key presses. A
// touch that turns into a scroll is no step at all.
pub helper gestures(range: Range, model: Model) {
  var means = Means.pointer

  // In a slanting scroll, Chromium goes on moving the slider until the finger lifts.
  var is_scrolling = false

  pub fn press(pointer: Int) {
    (@means, @is_scrolling) = (:pointer, false)
    remember_press(pointer)
    separate_steps(range, model)
  }

  pub fn release(pointer: Int) { forget_press(pointer) }

  pub fn begin_scroll(pointer: Int) {
    @is_scrolling = true
    take_back_press(pointer)
  }

  pub fn end_touch() { @is_scrolling = false }

  pub fn press_key(key: Str) {
    if moves_a_slider(key) { (@means, @is_scrolling) = (:keys, false) }
  }

  pub fn release_key() { @means = :pointer }

  pub fn leave() { separate_steps(range, model) }

  pub fn move_to(share: Percent) {
    if @is_scrolling { return }
    slide(range, model, share, @means)
    focus.show_range(range)
  }
}

fn moves_a_slider(key: Str) -> Bool {
  key.starts_with("Arrow") or key is "Home" | "End" | "PageUp" | "PageDown"
}

fn slide(range: Range, model: Model, share: Percent, means: Means) {
  start = start_of_slide(range, model).shares(range)
  next = @sliders.slid(range, model, share, start)

  // A slider that the locks have stopped leaves nothing to undo.
  if next == @blend { return }

  joins_last_step = held_shares(range, model) is not none and @bench.joining_means == means
  if not joins_last_step { @bench.history.record(@blend) }
  @bench.grip = Grip { range, model, before: start }
  @bench.joining_means = means
  show(next)
}

// Keeps this slider's next move from joining the last step. The slider stays gripped.
fn separate_steps(range: Range, model: Model) {
  if held_shares(range, model) is not none { @bench.joining_means = none }
}

// A browser moves a slider as soon as a finger lands on it, before it knows whether the touch is a
// scroll. So each press remembers how things stood, until it ends or is taken back.
data Press { pointer: Int, bench: Bench, lead: Lead }

// The oldest is first.
var presses: List<Press> = []

fn remember_press(pointer: Int) {
  forget_press(pointer)
  @presses.push(Press { pointer, bench: @bench, lead: focus.lead })
}

fn forget_press(pointer: Int) { @presses.retain(press => press.pointer != pointer) }

// Unlike Undo, this leaves no trace. Later presses are taken back with this one, since what they
// remember has its change in it.
fn take_back_press(pointer: Int) {
  at = @presses.find_where(press => press.pointer == pointer) else return
  @bench = @presses[at].bench
  @draft.set(@blend)
  focus.show_lead(@presses[at].lead)
  @presses.truncate(at)
}
