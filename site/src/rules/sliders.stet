// The blend that's on the sliders, and which of its shares are locked.
import ./blend { Blend }
import ./models { Model, Range }
import ./shares { Locks, Percent, Shares, no_locks }

// Other files can't write these fields, so the methods here are the only way to change a share.
pub type Sliders {
  pub readonly blend: Blend,
  pub readonly near_locks: Locks,
  pub readonly distant_locks: Locks,
}
  claim every method { keeps_locked_shares(old self, self) }

// A share never changes while its lock is on.
spec fn keeps_locked_shares(was: Sliders, now: Sliders) -> Bool {
  every at in 0..5 {
    (not now.near_locks.are_on[at] or now.blend.near.percents[at] == was.blend.near.percents[at])
      and (not now.distant_locks.are_on[at]
        or now.blend.distant.percents[at] == was.blend.distant.percents[at])
  }
}

pub fn Sliders.new(blend: Blend) -> Sliders {
  claim result.blend == blend
  claim every range: Range {
    every model: Model { not result.is_locked(range, model) }
  }

  Sliders { blend, near_locks: no_locks, distant_locks: no_locks }
}

pub fn Sliders.locks(self, range: Range) -> Locks {
  match range {
    :near => @near_locks
    :distant => @distant_locks
  }
}

pub fn Sliders.is_locked(self, range: Range, model: Model) -> Bool {
  claim result
    == if range == :near {
      @near_locks.are_on[Int(model)]
    } else {
      @distant_locks.are_on[Int(model)]
    }

  @locks(range).has(model)
}

pub fn Sliders.toggle_lock(edit self, range: Range, model: Model) {
  claim @blend == old @blend
  claim every side: Range {
    every other: Model {
      (@is_locked(side, other) != old @is_locked(side, other)) == (side == range and other == model)
    }
  }

  edit locks = if range == :near { @near_locks } else { @distant_locks }
  locks.are_on[Int(model)] = not locks.has(model)
}

// Puts `next` on the sliders, and releases each lock whose share that changes.
pub fn Sliders.show(edit self, next: Blend) {
  claim @blend == next
  claim every range: Range {
    every model: Model {
      @is_locked(range, model)
        == (old @is_locked(range, model)
          and next.shares(range).of(model) == old @blend.shares(range).of(model))
    }
  }

  for model in Model.all {
    if next.near.of(model) != @blend.near.of(model) { @near_locks.are_on[Int(model)] = false }
    if next.distant.of(model) != @blend.distant.of(model) {
      @distant_locks.are_on[Int(model)] = false
    }
  }

  @blend = next
}

// The blend that this slider's moves start from, given the shares from `before` it began to move.
// If the locks have changed since, those may no longer lead to what's shown, and are passed over.
pub fn Sliders.start_of_slide(self, range: Range, model: Model, before: Shares) -> Blend {
  shown = @blend.shares(range)
  if before.moved(model, shown.of(model), locks: @locks(range)) == shown {
    @blend.with_shares(range, before)
  } else {
    @blend
  }
}

// The blend after this slider has moved toward `wanted`.
pub fn Sliders.slid(self, range: Range, model: Model, wanted: Percent, before: Shares) -> Blend {
  spec shown = @blend.shares(range)
  claim result == @blend.with_shares(range, result.shares(range))
  claim result.shares(range).of(model) == shown.reached(model, wanted, @locks(range))
  claim if result.shares(range).of(model) == shown.of(model) { result == @blend }

  // So showing it releases no lock.
  claim every other: Model {
    if @is_locked(range, other) { result.shares(range).of(other) == shown.of(other) }
  }

  @start_of_slide(range, model, before).moved(range, model, wanted, locks: @locks(range))
}
