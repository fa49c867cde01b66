// Deleting a saved blend, and the offer to restore it.
import widgets/toasts
import ./collection
import ./rules/shelf { Saved }

pub fn delete(saved: Saved) {
  if collection.remove(saved) {
    offer_to_restore(saved)
  } else {
    toasts.show("This browser wouldn't delete “{saved.name}”.", kind: :warning)
  }
}

// This action has the only copy, so once Restore is pressed, it goes on until the blend is among
// the saved ones or is given up.
action offer_to_restore(deleted: Saved) {
  overlap if running

  var is_wanted = await offer(deleted, 10s)
  while is_wanted {
    match collection.restore(deleted) {
      :restored(name) => {
        if name != deleted.name {
          toasts.show("Another blend has that name, so it's back as “{name}”.")
        }

        return
      }
      :refused(reason) => {
        toasts.show(reason)
        return
      }
      :no_room => is_wanted = await offer_again(deleted)
    }
  }
}

// Returns whether Restore was pressed. With a duration of 0s, the offer stays until it's answered.
fn offer(deleted: Saved, duration: Duration) -> Bool {
  await toasts.show_with_button("Deleted “{deleted.name}”.", "Restore", duration: duration)
}

type Warning = answered(is_wanted: Bool) | outdated

// Returns whether Restore was pressed. The offer says that there's no room, until there may be.
fn offer_again(deleted: Saved) -> Bool {
  match await warn_of_no_room(deleted) {
    :answered(is_wanted) => is_wanted
    :outdated => await offer(deleted, 0s)
  }
}

fn warn_of_no_room(deleted: Saved) -> Warning {
  problem = "This browser has no room for “{deleted.name}”."
  await race(
    () => {
      Warning.answered(
        await toasts.show_with_button(problem, "Restore", kind: :warning, duration: 0s)
      )
    },
    () => {
      await until not collection.was_write_refused
      Warning.outdated
    },
  )
}
