// A browser moves a slider as soon as a finger lands on it, before it knows whether the touch is a
// scroll. So each press remembers how things stood, until it ends or is taken back.
import ../focus
import ../rules/models { Lead }
import ../workbench { Snapshot }

data Press { pointer: Int, before: Snapshot, lead: Lead }

// The oldest is first.
var presses: List<Press> = []

pub fn begin(pointer: Int) {
  end(pointer)
  @presses.push(Press { pointer, before: workbench.snapshot(), lead: focus.lead })
}

pub fn end(pointer: Int) { @presses.retain(press => press.pointer != pointer) }

// Later presses are taken back with this one, since what they remember has its change in it.
pub fn take_back(pointer: Int) {
  at = @presses.find_where(press => press.pointer == pointer) else return
  workbench.rewind(@presses[at].before)
  focus.show_lead(@presses[at].lead)
  @presses.truncate(at)
}
