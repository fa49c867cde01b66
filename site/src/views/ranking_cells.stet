// What the rows of the leaderboard and of the fair test's ranking have in common.
import ../rules/lineup { Rival }
import ../workbench
import ./words { percent_text }

// A saved blend may have been given a benchmark's name.
pub fn id_of(rival: Rival) -> Text {
  if rival is :saved(saved) { "saved {saved.name}" } else { rival.label() }
}

pub view RivalName(rival: Rival, place: Int, ...div) {
  <div class="entrant" class.current={is_on_sliders(rival)} ...>
    <span class="place" class.first={place == 1}>"{place}"</span>
    <div>
      <strong class="name">{rival.label()}</strong>
      <small>{remark(rival)}</small>
    </div>
  </div>
}

fn is_on_sliders(rival: Rival) -> Bool {
  rival is :draft(_) or (rival is :saved(saved) and saved.blend == workbench.blend)
}

fn remark(rival: Rival) -> Text {
  match rival {
    :draft(_) => "Not saved yet"
    :saved(saved) => if saved.blend == workbench.blend { "On the sliders" } else { "" }
    :fitted(_) => "Fitted on the tuning days"
    :average | :persistence | :model(_) => "Benchmark"
  }
}

pub view Gain(percent: F64, ...span) {
  <span class="gain" class.success={percent > 0.0} ...>{percent_text(percent)}</span>
}
