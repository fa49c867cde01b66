// The blend's error over the whole year, beside its rivals'.
import ../dataset
import ../rules/contest { Scope, Score }
import ../rules/models { Range }
import ../workbench
import ../rules/lineup { Rival }
import ./bars { Bar, Bars }
import ./goal_list { GoalList }
import ./words { error_text }

fn bar(rival: Rival, score: Score) -> Bar { Bar { rival, label: rival.label(), score } }

pub view Scoreboard() {
  live best = dataset.best_model
  live bars = [
    bar(:draft(workbench.blend), workbench.score),
    bar(:average, dataset.average_score),
    Bar {
      rival: :model(@best),
      label: "Best model, {@best.label}",
      score: dataset.best_model_score,
    },
    bar(:persistence, dataset.persistence_score),
  ]

  <section class="scoreboard panel" aria-label="Score">
    <div class="headline">
      <h2>"Your blend's error"</h2>
      <output id="error">{error_text(workbench.score)}</output>
      <dl>
        for range in Range.all {
          score = dataset.contest.score(:blend(workbench.blend), scope: Scope { range })
          <div><dt>{range.label}</dt><dd>{error_text(score)}</dd></div>
        }
      </dl>
    </div>
    <div>
      <Bars
        bars={@bars}
        longest={@bars.map(bar => bar.score.error()).max() else 1.0}
        class="rivals"
      />
      <p class="note">
        "Root-mean-square error of the daily high, in °C, on the same {dataset.contest.day_count()} "
        "days. Shorter is better."
      </p>
    </div>
    <GoalList class="whole-row"/>
  </section>
}
