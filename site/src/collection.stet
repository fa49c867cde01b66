// The saved blends, which every tab of this browser shares.
import storage
import widgets/toasts
import ./rules/blend { Blend }
import ./rules/shelf { Refusal, Saved, Shelf, longest_name }

// A slot whose write fails holds on to it, and stops following the storage. So the list is read
// through one slot, and written whole through another, whose value is never used.
live reader = storage.slot("blends", Shelf())
live writer = storage.slot("blends", Shelf(), shows_notice: false)

pub live shelf = @reader.value

// Whether the last write found no room. That's no longer known once another tab changes anything.
pub var is_full = false
live other_tabs = storage.watch("", on.outside_change: @is_full = false)

fn newest_shelf() -> Shelf {
  @reader.read_again()
  @reader.value
}

// Returns whether there was room. If there wasn't, nothing has changed.
fn write(next: Shelf) -> Bool {
  @writer.set(next)
  @is_full = @writer.has_failed
  @reader.read_again()
  not @is_full
}

// Returns why the blend wasn't saved, or none if it was.
pub fn save(name: Str, blend: Blend) -> Text? {
  var next = newest_shelf()
  _ = next.add(name, blend) catch refusal { return explain(refusal) }
  if write(next) { none } else { "This browser has no room to save it." }
}

fn explain(refusal: Refusal) -> Text {
  match refusal {
    :no_name => "Give the blend a name first."
    :long_name => "Keep the name to {longest_name} characters."
    :name_taken => "Another blend has that name."
    :already_saved(name) => "This blend is already saved, as “{name}”."
  }
}

pub action delete(saved: Saved) {
  overlap if running

  var next = newest_shelf()
  next.remove(saved)
  if not write(next) {
    toasts.show("This browser wouldn't delete “{saved.name}”.", kind: :warning)
    return
  }

  offer = "Deleted “{saved.name}”."
  if not await toasts.show_with_button(offer, "Restore") { return }

  // This action has the only copy, so the offer stands until the blend is back or is given up.
  while not restore(saved) {
    is_wanted = await offer_while_full(saved)
      else await toasts.show_with_button(offer, "Restore", duration: 0s)
    if not is_wanted { return }
  }
}

// Returns whether Restore was pressed again, or none if room may have been freed first.
fn offer_while_full(deleted: Saved) -> Bool? {
  problem = "This browser has no room for “{deleted.name}”."
  await race(
    () => some(await toasts.show_with_button(problem, "Restore", kind: :warning, duration: 0s)),
    () => {
      await until not @is_full
      none
    },
  )
}

// Returns whether the blend is among the saved ones again.
fn restore(deleted: Saved) -> Bool {
  var next = newest_shelf()
  name = next.restore(deleted) catch refusal {
    toasts.show(explain(refusal))
    return true
  }

  if not write(next) { return false }
  if name != deleted.name {
    toasts.show("Another blend has that name, so it's back as “{name}”.")
  }

  true
}
