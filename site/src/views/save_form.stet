// Asks for a name, and saves a blend under it.
import ../collection
import ../rules/blend { Blend }

pub view SaveForm(blend: Blend, on.saved, suggested_name: Str = "") {
  var name: Text = suggested_name

  // A complaint is about one blend, so it goes when a slider moves.
  var refused: (Blend, Text)? = none

  fn submit() {
    if collection.save(@name, blend) is some(problem) {
      @refused = (blend, problem)
    } else {
      @name = ""
      @refused = none
      on.saved()
    }
  }

  <form on.submit={submit()}>
    <input
      aria-label="Name"
      placeholder="Name this blend"
      autocomplete="off"
      value={edit @name}
      on.input={@refused = none}
    />
    <button class="primary">"Save"</button>
    if @refused is some((about, problem)) and about == blend { <p role="alert">{problem}</p> }
  </form>
}
