// The goals, and a hint for the first one that isn't met.
import icons { Icon }
import ../dataset
import ../rules/goals { Goal, hint }
import ../workbench
import ./words { gain_text }

fn is_met(goal: Goal) -> Bool {
  goal.is_met(workbench.score, dataset.best_model_score, dataset.average_score)
}

pub view GoalList(...div) {
  <div class="goals" ...>
    <ol aria-label="Goals">
      for goal in Goal.all {
        <li class.met={is_met(goal)}>
          if is_met(goal) {
            <Icon name={icons.circle_check}/><span class="sr-only">"Done: "</span>
          } else {
            <Icon name={icons.circle}/>
          }
          {goal.label()}
        </li>
      }
    </ol>
    <p id="hint" role="status">
      if Goal.all.first_where(goal => not is_met(goal)) is some(next) {
        {hint(next)}
      } else {
        "That's {gain_text(workbench.score, dataset.average_score)}. Save it, and send it to a classmate."
      }
    </p>
  </div>
}
