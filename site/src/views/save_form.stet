// Asks for a name, and saves a blend under it.
import ../collection { StorageState }
import ../rules/blend { Blend }

// A complaint is about one blend and the storage as it stood, so it goes when either changes.
data Complaint { blend: Blend, storage: StorageState, text: Text }

pub view SaveForm(blend: Blend, on.saved, suggested_name: Str = "") {
  var name: Text = suggested_name
  var refused: Complaint? = none

  fn submit() {
    if collection.save(@name, blend) is some(problem) {
      @refused = Complaint { blend, storage: collection.state, text: problem }
    } else {
      @name = ""
      @refused = none
      on.saved()
    }
  }

  <form on.submit={submit()}>
    <input
      aria-label="Name"
      placeholder="Name this blend"
      autocomplete="off"
      value={edit @name}
      on.input={@refused = none}
    />
    <button class="primary">"Save"</button>
    if @refused is some(complaint)
        and complaint.blend == blend
        and complaint.storage == collection.state {
      <p role="alert">{complaint.text}</p>
    }
  </form>
}
