// Sending a saved blend to a classmate as a link, and receiving one.
import browser { window }
import json
import router
import widgets/dialog
import widgets/toasts
import ../dataset
import ../focus
import ../rules/shelf { Saved }
import ../workbench
import ./parts { GainBadge, Recipe }
import ./save_form { SaveForm }
import ./words { error_text }

// A link has a blend's settings and not its score, so nobody can claim a better one.
pub action copy_link(saved: Saved) {
  skip if running

  query: Href = "?blend={json.encode(saved)}"
  link = "{window.origin}{window.location.pathname}{query}"
  if await Clipboard.write(link) {
    toasts.show("Copied a link to “{saved.name}”.", kind: :success)
  } else {
    toasts.show(
      "This browser wouldn't copy the link. Here it is: {link}",
      kind: :warning,
      duration: 0s,
    )
  }
}

// Taking the blend out of the address closes the dialog, and keeps it closed after a reload.
fn dismiss() { router.replace("?") }

pub view Arrival() {
  if router.query("blend") is some(text) {
    <dialog.Dialog aria-label="A shared blend" on.close={dismiss()}>
      if json.try_decode<Saved>(text) is some(saved) {
        <Offer saved={saved} key={text}/>
      } else {
        <h2>"This link is damaged"</h2>
        <p>"Part of it may have been cut off. Ask for it again."</p>
        <footer><button on.click={dismiss()}>"Close"</button></footer>
      }
    </dialog.Dialog>
  }
}

view Offer(saved: Saved) {
  live score = dataset.contest.score(:blend(saved.blend))

  <h2>"You've been sent a blend"</h2>
  <p id="offer">
    "Its error is {error_text(@score)}. "<GainBadge score={@score} average={dataset.average_score}/>
  </p>
  <Recipe blend={saved.blend}/>
  <SaveForm
    blend={saved.blend}
    suggested_name={saved.name}
    on.saved={
      focus.show_saved(saved.blend)
      dismiss()
    }
  />
  <footer>
    <button class="ghost" on.click={dismiss()}>"Not now"</button>
    <button
      on.click={
        workbench.load(saved.blend)
        dismiss()
      }
    >
      "Put it on the sliders"
    </button>
  </footer>
}
