// Ranks the fitted blend and everyone on the leaderboard by the test days.
import extra/data_table
import ../collection
import ../dataset
import ../fitting
import ../rules/contest { Score }
import ../rules/fair_test { Outcome, fair_rivals, test_day_placings }
import ../rules/lineup { Rival }
import ../workbench
import ./ranking_cells { Gain, RivalName, id_of }
import ./words { fine_degrees_text }

fn outcome_of(rival: Rival) -> Outcome { Outcome(dataset.contest, rival, fitting.cutoff) }

pub view FairRanking() {
  live rivals = fair_rivals(fitting.blend, collection.shelf, workbench.blend)

  // The draft is scored apart, so that moving a slider doesn't score all the others again.
  live others = @rivals.filter(rival => rival is not :draft(_))
  live settled = @others.map(rival => outcome_of(rival))
  live own = @rivals.filter(rival => rival is :draft(_)).map(rival => outcome_of(rival))
  live rows = test_day_placings(@settled + @own)
  live average = outcome_of(:average)
  live columns = [
    data_table.column("name", "Blend", cell_class: "wrap", has_data: false),
    data_table.column("tuning", "Tuning days", numeric: true, has_data: false),
    data_table.column("test", "Test days", numeric: true, has_data: false),
    data_table.column("won", "Days won", numeric: true, has_data: false),
  ]
  live table = data_table.table(@rows, row => id_of(row.entry.rival), @columns)

  // Its row may be on another page.
  if @table.page_count > 1
      and @rows.first_where(row => row.entry.rival is :fitted(_)) is some(fitted) {
    <p id="fitted-place">"The fitted blend has place {fitted.place} of {@rows.size}."</p>
  }
  <data_table.Table
    table={@table}
    label="Ranking on the test days"
    cards={false}
    class="fair-ranking tight"
  >
    view cell(row, field) {
      match field {
        "name" => <RivalName rival={row.entry.rival} place={row.place}/>
        "tuning" => <ErrorAndGain score={row.entry.tuning} average={@average.tuning}/>
        "test" => <ErrorAndGain score={row.entry.test} average={@average.test} class="deciding"/>
        else => <span class="won">"{row.entry.days_won}"</span>
      }
    }
  </data_table.Table>
  if @table.page_count > 1 { <data_table.Footer table={@table}/> }
  <p class="note">
    "Each error comes with its gain on the plain average, over the same days. A test day is won if "
    "its six squared misses add up to less than the plain average's. A blend tuned by hand has "
    "already seen the test days, so its place here may flatter it."
  </p>
}

view ErrorAndGain(score: Score, average: Score, ...div) {
  <div class="error-and-gain" ...>
    <span class="error">{fine_degrees_text(score.error())}</span>
    <Gain percent={score.gain_over(average)}/>
  </div>
}
