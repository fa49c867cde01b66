// Scores the blend and its rivals in each season.
import icons { Icon }
import ../dataset
import ../rules/calendar { Season }
import ../rules/contest { Scope }
import ../rules/lineup { Rival, placings }
import ../rules/models { Model, Range }
import ../rules/ranking { Placing }
import ../workbench
import ./bars { Bar, Bars }
import ./parts { GainBadge, RangeFilter }

var range: Range? = none

pub view SeasonsPanel() {
  live rivals: List<Rival> = [Rival.draft(workbench.blend), :average, :persistence]
    + Model.all.map(model => Rival.model(model))
  live results =
    Season.all.map(season => placings(dataset.contest, @rivals, Scope { season, range: @range }))

  // The seasons share a scale, so that they can be compared with each other.
  live longest =
    @results.flat_map(ranked => ranked.map(placing => placing.score.error())).max() else 1.0

  <header class="intro">
    <div>
      <h2>"Does your blend hold up all year?"</h2>
      <p>
        "Some seasons are harder to forecast than others, and the models take turns at being good."
      </p>
    </div>
    <RangeFilter range={edit @range}/>
  </header>
  <div class="seasons">
    for season in Season.all {
      <Card season={season} ranked={@results[Int(season)]} longest={@longest}/>
    }
  </div>
  <p class="note">
    "The single models are uncorrected. When one is missing, the mean of the others stands in for it, "
    "so that it's scored on the same days as everyone else."
  </p>
}

view Card(season: Season, ranked: [Placing<Rival>], longest: F64) {
  <section class="season {season.name}" aria-label={season.label}>
    <header>
      <SeasonIcon season={season}/>
      <div>
        <h3>{season.label}</h3>
        <p class="note">"{season.months} · {dataset.contest.day_count(season: season)} days"</p>
      </div>
      if ranked.first_where(placing => placing.entry is :draft(_)) is some(own)
          and ranked.first_where(placing => placing.entry is :average) is some(average) {
        <GainBadge score={own.score} average={average.score} class="end"/>
      }
    </header>
    <Bars
      bars={ranked.map(it => Bar { rival: it.entry, label: it.entry.label(), score: it.score })}
      longest={longest}
    />
  </section>
}

view SeasonIcon(season: Season) {
  <span class="emblem">
    match season {
      :winter => <Icon name={icons.snowflake}/>
      :spring => <Icon name={icons.sprout}/>
      :summer => <Icon name={icons.sun}/>
      :autumn => <Icon name={icons.leaf}/>
    }
  </span>
}
