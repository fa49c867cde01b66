// Asks for a name, and saves a blend under it.
import ../collection
import ../rules/blend { Blend }
import ../rules/shelf { Shelf }

// A complaint is about one blend and the storage as it stood, so it goes when either changes.
data Complaint { blend: Blend, shelf: Shelf, was_full: Bool, text: Text }

pub view SaveForm(blend: Blend, on.saved, suggested_name: Str = "") {
  var name: Text = suggested_name
  var refused: Complaint? = none

  fn submit() {
    if collection.save(@name, blend) is some(problem) {
      @refused = Complaint {
        blend,
        shelf: collection.shelf,
        was_full: collection.is_full,
        text: problem,
      }
    } else {
      @name = ""
      @refused = none
      on.saved()
    }
  }

  <form on.submit={submit()}>
    <input
      aria-label="Name"
      placeholder="Name this blend"
      autocomplete="off"
      value={edit @name}
      on.input={@refused = none}
    />
    <button class="primary">"Save"</button>
    if @refused is some(complaint)
        and complaint.blend == blend
        and complaint.shelf == collection.shelf
        and complaint.was_full == collection.is_full {
      <p role="alert">{complaint.text}</p>
    }
  </form>
}
