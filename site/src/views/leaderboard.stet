// Ranks the saved blends against the plain average and persistence.
import fields
import icons { Icon }
import extra/data_table
import ../collection
import ../dataset
import ../deleting
import ../focus
import ../rules/calendar { Season }
import ../rules/contest { Scope }
import ../rules/lineup { Rival, leaderboard_rivals, placings }
import ../rules/models { Range }
import ../rules/shelf { Saved }
import ../workbench
import ./parts { RangeFilter, Recipe }
import ./ranking_cells { Gain, RivalName, id_of }
import ./sharing
import ./words { fine_degrees_text }

var season: Season? = none
var range: Range? = none

data Row { rival: Rival, place: Int, name: Text, error: F64, gain: F64 }
Row is fields.Fields

fn rows_in(scope: Scope) -> List<Row> {
  average = dataset.contest.score(Rival.average.entrant(), scope: scope)
  rivals = leaderboard_rivals(collection.shelf, workbench.blend)
  placings(dataset.contest, rivals, scope).map(it => Row {
    rival: it.entry,
    place: it.place,
    name: it.entry.label(),
    error: it.score.error(),
    gain: it.score.gain_over(average),
  })
}

fn is_newcomer(rival: Rival) -> Bool { rival is :saved(saved) and saved.blend == focus.newcomer }

pub view Leaderboard() {
  // `table.show` would scroll to a page's first row, so the page is turned through this instead.
  var query = data_table.Query {}
  live rows = rows_in(Scope { season: @season, range: @range })
  live columns = [
    data_table.column("name", "Blend", sortable: false, cell_class: "wrap"),
    data_table.column("shares", "Near and distant", has_data: false),
    data_table.column("error", "Error", sortable: false),
    data_table.column("gain", "Gain", sortable: false),
    data_table.actions_column("Actions", width: 140),
  ]
  live table = data_table.table(
    @rows,
    row => id_of(row.rival),
    @columns,
    query: @query,
    on.query: @query = value,
  )

  task show_newcomer {
    restart on focus.newcomer

    position = @rows.find_where(row => is_newcomer(row.rival)) else return
    @query = @query.with_page(position / @query.page_size + 1)
    Window.scroll_into_view("newcomer")

    // The scroll waits for the next draw, and the row has to keep its id until then.
    await next_draw()
    focus.forget_newcomer()
  }

  <header class="intro">
    <div>
      <h2>"Leaderboard"</h2>
      <p id="same-days">
        "Everyone is ranked on the same {dataset.contest.day_count(season: @season)} days."
      </p>
    </div>
    <div class="row filters">
      <select aria-label="Season" value={edit @season}>
        <option value="">"Whole year"</option>
        for choice in Season.all { <option value={choice.name}>{choice.label}</option> }
      </select>
      <RangeFilter range={edit @range}/>
    </div>
  </header>
  <data_table.Table table={@table} label="Leaderboard" class="leaderboard">
    view cell(row, field) {
      match field {
        "name" => <RivalName
          rival={row.rival}
          place={row.place}
          id={if is_newcomer(row.rival) { "newcomer" } else { none }}
        />
        "shares" => if row.rival.entrant() is :blend(blend) {
          <div class="shares"><Recipe blend={blend}/></div>
        }
        "error" => <strong class="error">{fine_degrees_text(row.error)}</strong>
        "gain" => <Gain percent={row.gain}/>
        else => if row.rival is :saved(saved) { <Actions saved={saved}/> }
      }
    }
  </data_table.Table>
  if @table.page_count > 1 { <data_table.Footer table={@table}/> }
  if collection.shelf.blends.is_empty() {
    <p class="empty">"Nothing is saved yet. Name your blend under the sliders to keep it here."</p>
  }
  <p class="note">
    "Gain is how much smaller an error is than the plain average's. "
    "A day counts if it has a reading and, at every lead, a forecast from some model and an earlier "
    "reading to repeat. No blend can skip one. These scores are in hindsight, so a blend that's tuned "
    "to this year would probably do a little worse in the next."
  </p>
}

view Actions(saved: Saved) {
  <div class="actions">
    <button class="small" aria-label="Load {saved.name}" on.click={workbench.load(saved.blend)}>
      "Load"
    </button>
    <button
      class="ghost icon small"
      aria-label="Copy a link to {saved.name}"
      data-tip="Copy a link"
      on.click={sharing.copy_link(saved)}
    >
      <Icon name={icons.link}/>
    </button>
    <button
      class="ghost icon small"
      aria-label="Delete {saved.name}"
      data-tip="Delete"
      on.click={deleting.delete(saved)}
    >
      <Icon name={icons.trash_2}/>
    </button>
  </div>
}
