// Tables about the situation that's on show.
import extra/data_table { Query, column }
import ../rules/outline { max_rows }
import ../rules/tallies
import ../state/playback
import ../state/workshop

const all_on_one_page = Query { page_size: max_rows }

pub view Interruptions() {
  var query = all_on_one_page
  live columns = [
    column("tick", "Tick"), column("stopped", "Stopped"), column("successor", "Replaced by"),
  ]
  live rows = tallies.interruptions(workshop.analysis, playback.trial)
  live table =
    data_table.table(@rows, row => "{row.tick}", @columns, query: @query, on.query: @query = value)

  <p class="muted">"Actions that were cut short in “{playback.situation.title()}”."</p>
  <data_table.Table
    table={@table}
    label="Interrupted actions"
    empty="Nothing is interrupted."
    cards={false}
  >
    view cell(row, field) {
      if field == "tick" {
        <button
          class="link"
          aria-label="Go to tick {row.tick}"
          on.click={playback.go_to(row.tick - 1)}
        >
          "{row.tick}"
        </button>
      } else {
        {@table.cell_text(row, field)}
      }
    }
  </data_table.Table>
}

pub view Totals() {
  var query = all_on_one_page
  live columns = [
    column("title", "Action"), column("ticks", "Ticks"), column("finished", "Done"),
    column("interrupted", "Cut"),
  ]
  live rows = tallies.totals(workshop.analysis, playback.trial)
  live table = data_table.table(
    @rows,
    row => "{row.node}",
    @columns,
    query: @query,
    default_sort: "-ticks",
    on.query: @query = value,
  )

  <p class="muted">
    "How long each action ran in “{playback.situation.title()}”, and how often it was done or cut short."
  </p>
  <data_table.Table
    table={@table}
    label="Totals for each action"
    empty="The tree has no actions yet."
    cards={false}
  />
}
