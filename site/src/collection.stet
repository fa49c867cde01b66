// The saved blends, which every tab of this browser shares.
import storage
import widgets/toasts
import ./rules/blend { Blend }
import ./rules/shelf { Refusal, Saved, Shelf, longest_name }

live store = storage.slot("blends", Shelf())

pub live shelf = @store.value

// Returns why the blend wasn't saved, or none if it was.
pub fn save(name: Str, blend: Blend) -> Text? {
  kept_name = @store.change(shelf => shelf.add(name, blend)) catch refusal {
    return explain(refusal)
  }

  if was_written(Saved { name: kept_name, blend }) { return none }
  "This browser has no room to save it."
}

// Whether the blend that was just added reached the storage. If it didn't, it's taken off again:
// the slot holds on to such a change, so a second try would be told that it was already saved.
fn was_written(added: Saved) -> Bool {
  if not @store.has_failed { return true }
  @store.change(shelf => shelf.remove(added))
  false
}

fn explain(refusal: Refusal) -> Text {
  match refusal {
    :no_name => "Give the blend a name first."
    :long_name => "Keep the name to {longest_name} characters."
    :name_taken => "Another blend has that name."
    :already_saved(name) => "This blend is already saved, as “{name}”."
  }
}

pub action delete(saved: Saved) {
  overlap if running

  @store.change(shelf => shelf.remove(saved))
  if not await toasts.show_with_button("Deleted “{saved.name}”.", "Restore") { return }

  // This action has the only copy, so the offer stands until the blend is back or is given up.
  while not restore(saved) {
    problem = "This browser has no room for “{saved.name}”."
    if not await toasts.show_with_button(problem, "Restore", kind: :warning, duration: 0s) {
      return
    }
  }
}

// Returns whether the blend is among the saved ones again.
fn restore(deleted: Saved) -> Bool {
  name = @store.change(shelf => shelf.restore(deleted)) catch refusal {
    toasts.show(explain(refusal))
    return true
  }

  if not was_written(Saved { name, blend: deleted.blend }) { return false }
  if name != deleted.name {
    toasts.show("Another blend has that name, so it's back as “{name}”.")
  }

  true
}
