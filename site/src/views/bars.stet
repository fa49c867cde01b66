// A list of entrants, each with a bar as long as its error.
import ../rules/contest { Score }
import ../rules/lineup { Rival }
import ./words { error_text }

pub data Bar { rival: Rival, label: Text, score: Score }

// `longest` is the error that fills a bar's track.
pub view Bars(bars: [Bar], longest: F64, ...ul) {
  <ul class="bars" ...>
    for bar in bars key bar.label {
      <li class={tone_of(bar.rival)} class.own={bar.rival is :draft(_)}>
        <span class="label">{bar.label}</span>
        <span class="track">
          <span style.width="{100.0 * bar.score.error() / longest}%"></span>
        </span>
        <strong>{error_text(bar.score)}</strong>
      </li>
    }
  </ul>
}

fn tone_of(rival: Rival) -> HtmlName {
  match rival {
    :draft(_) | :saved(_) | :fitted(_) => "tone-blend"
    :average => "tone-average"
    :persistence => "tone-persistence"
    :model(model) => "model-{model.name}"
  }
}
