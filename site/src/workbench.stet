// The blend that's on the sliders, and its locks.
import storage
import extra/undo
import ./dataset
import ./rules/blend { Blend }
import ./rules/models { Model, Range }
import ./rules/shares { Percent, Shares }
import ./rules/sliders { Sliders }

// Each tab has its own draft, so that two blends can be compared side by side. It starts as the
// best model alone, since the first lesson is that this can be beaten.
live draft = storage.slot(
  "draft",
  Blend.alone(:atlas),
  area: :session,
  shows_notice: false,
  on.outside_change: follow_draft(),
)

// The draft can change under this page, as when Back returns to it after a link was opened in its
// tab. So the sliders are a var of their own, and such a change is loaded like any other.
pub var sliders = Sliders(@draft.value)
pub live blend = @sliders.blend
pub live score = dataset.contest.score(:blend(@blend))

// The slider that was moved last, and the shares from before it began to move. Every move starts
// again from those, so rounding doesn't build up, and sliding to 100 and back loses nothing.
data Grip { range: Range, model: Model, before: Shares }
var grip: Grip? = none

pub type Means = pointer | keys

// That slider's next move is part of the same step for Undo if it's made by the same means.
var open_step: Means? = none

var history = undo.History<Blend>.new()
pub live can_undo = @history.can_undo()

fn follow_draft() { load(@draft.value) }

fn show(next: Blend) {
  @sliders.show(next)
  @draft.set(next)
}

fn held_shares(range: Range, model: Model) -> Shares? {
  held = try @grip
  if held.range == range and held.model == model { held.before } else { none }
}

fn shares_before(range: Range, model: Model) -> Shares {
  held_shares(range, model) else @blend.shares(range)
}

// The blend whose proportions the other models would keep if this slider were moved.
pub fn start_of_slide(range: Range, model: Model) -> Blend {
  @sliders.start_of_slide(range, model, shares_before(range, model))
}

pub fn slide(range: Range, model: Model, share: Percent, means: Means) {
  start = start_of_slide(range, model).shares(range)
  next = @sliders.slid(range, model, share, start)

  // A slider that the locks have stopped leaves nothing to undo.
  if next == @blend { return }
  if held_shares(range, model) is none or @open_step != means { @history.record(@blend) }
  @grip = Grip { range, model, before: start }
  @open_step = means
  show(next)
}

// Makes this slider's next move a new step for Undo.
pub fn end_step(range: Range, model: Model) {
  if held_shares(range, model) is not none { @open_step = none }
}

// Puts a slider at `share`, as a step of its own for Undo.
pub fn jump(range: Range, model: Model, share: Percent) {
  load(@sliders.slid(range, model, share, shares_before(range, model)))
}

pub fn toggle_lock(range: Range, model: Model) { @sliders.toggle_lock(range, model) }

pub fn load(next: Blend) {
  if next == @blend { return }
  @history.record(@blend)
  @grip = none
  show(next)
}

pub fn set_correction(model: Model, is_on: Bool) { load(@blend.with_correction(model, is_on)) }

pub fn share_equally() { load(@blend.with_equal_shares()) }

pub fn go_back() {
  var earlier = copy @blend
  @history.undo(edit earlier)
  @grip = none
  show(earlier)
}

// All that moving a slider can change.
pub type Snapshot { sliders: Sliders, grip: Grip?, open_step: Means?, history: undo.History<Blend> }

pub fn snapshot() -> Snapshot {
  Snapshot { sliders: @sliders, grip: @grip, open_step: @open_step, history: @history }
}

// Unlike Undo, this leaves no trace of what has happened since.
pub fn rewind(earlier: Snapshot) {
  @sliders = earlier.sliders
  @grip = earlier.grip
  @open_step = earlier.open_step
  @history = earlier.history
  @draft.set(earlier.sliders.blend)
}
