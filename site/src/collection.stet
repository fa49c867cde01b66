// The saved blends, which every tab of this browser shares.
import storage
import widgets/toasts
import ./rules/blend { Blend }
import ./rules/shelf { Refusal, Saved, Shelf, longest_name }

live store = storage.slot("blends", Shelf())

pub live shelf = @store.value

// Returns why the blend wasn't saved, or none if it was.
pub fn save(name: Str, blend: Blend) -> Text? {
  kept_name = @store.change(shelf => shelf.add(name, blend)) catch refusal {
    return explain(refusal)
  }

  if not @store.has_failed { return none }

  // The slot holds on to a change that it couldn't write, so a second try would be told that the
  // blend was already saved.
  @store.change(shelf => shelf.remove(Saved { name: kept_name, blend }))
  "This browser has no room to save it."
}

fn explain(refusal: Refusal) -> Text {
  match refusal {
    :no_name => "Give the blend a name first."
    :long_name => "Keep the name to {longest_name} characters."
    :name_taken => "Another blend has that name."
    :already_saved(name) => "This blend is already saved, as “{name}”."
  }
}

pub action delete(saved: Saved) {
  overlap if running

  @store.change(shelf => shelf.remove(saved))
  if await toasts.show_with_button("Deleted “{saved.name}”.", "Restore") {
    if save(saved.name, saved.blend) is some(problem) { toasts.show(problem, kind: :warning) }
  }
}
