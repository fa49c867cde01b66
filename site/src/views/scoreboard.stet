// The blend's error over the whole year, beside its rivals'.
import ../dataset
import ../rules/contest { Scope, Score }
import ../rules/models { Range }
import ../workbench
import ./words { error_text }

pub view Scoreboard() {
  <section class="scoreboard panel" aria-label="Score">
    <div class="headline">
      <h2>"Your blend's error"</h2>
      <output id="error">{error_text(workbench.score)}</output>
      <dl>
        for range in Range.all {
          score = dataset.contest.score(:blend(workbench.blend), scope: Scope { range })
          <div><dt>{range.label}</dt><dd>{error_text(score)}</dd></div>
        }
      </dl>
    </div>
    <div>
      <ul class="rivals">
        <Rival label="Your blend" score={workbench.score} class="tone-blend"/>
        <Rival label="Plain average" score={dataset.average_score} class="tone-average"/>
        <Rival
          label="Best model, {dataset.best_model.label}"
          score={dataset.model_scores[Int(dataset.best_model)]}
          class="model-{dataset.best_model.name}"
        />
        <Rival label="Tomorrow = today" score={dataset.persistence_score} class="tone-persistence"/>
      </ul>
      <p class="note">
        "Root-mean-square error of the daily high, in °C, on the same {dataset.contest.day_count()} "
        "days. Shorter is better."
      </p>
    </div>
  </section>
}

view Rival(label: Str, score: Score, ...li) {
  live longest = max(dataset.persistence_score.error(), workbench.score.error())

  <li ...>
    <span>{label}</span>
    <span class="track"><span style.width="{100.0 * score.error() / @longest}%"></span></span>
    <strong>{error_text(score)}</strong>
  </li>
}
