// The saved blends, which every tab of this browser shares.
import storage
import ./rules/blend { Blend }
import ./rules/shelf { Refusal, Saved, Shelf, longest_name }

// A slot whose write fails holds on to it, and stops following the storage. So the list is read
// through one slot, and written whole through another, whose value is never used.
live reader = storage.slot("blends", Shelf())
live writer = storage.slot("blends", Shelf(), shows_notice: false)

pub live shelf = @reader.value

// Whether this tab's last write found no room. That's forgotten once another tab changes anything.
pub var was_write_refused = false
live other_tabs = storage.watch("", on.outside_change: @was_write_refused = false)

// All that this tab knows of the storage. What was said about one state may be false of the next.
pub type StorageState { shelf: Shelf, was_write_refused: Bool }
pub live state = StorageState { shelf: @shelf, was_write_refused: @was_write_refused }

fn newest_shelf() -> Shelf {
  @reader.read_again()
  @reader.value
}

// Returns whether there was room. If there wasn't, nothing has changed.
fn write(next: Shelf) -> Bool {
  @writer.set(next)
  @was_write_refused = @writer.has_failed
  @reader.read_again()
  not @was_write_refused
}

// Returns why the blend wasn't saved, or none if it was.
pub fn save(name: Str, blend: Blend) -> Text? {
  var next = newest_shelf()
  _ = next.add(name, blend) catch refusal { return explain(refusal) }
  if write(next) { none } else { "This browser has no room to save it." }
}

// Returns whether the storage let it go.
pub fn remove(saved: Saved) -> Bool {
  var next = newest_shelf()
  next.remove(saved)
  write(next)
}

pub type Restoration = restored(name: Text) | refused(reason: Text) | no_room

pub fn restore(deleted: Saved) -> Restoration {
  var next = newest_shelf()
  name = next.restore(deleted) catch refusal { return :refused(explain(refusal)) }
  if write(next) { :restored(name) } else { :no_room }
}

fn explain(refusal: Refusal) -> Text {
  match refusal {
    :no_name => "Give the blend a name first."
    :long_name => "Keep the name to {longest_name} characters."
    :name_taken => "Another blend has that name."
    :already_saved(name) => "This blend is already saved, as “{name}”."
  }
}
