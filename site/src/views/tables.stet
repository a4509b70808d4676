// Tables about the situation that's on show.
import extra/data_table { column }
import ../rules/tallies
import ../state/playback
import ../state/workshop

pub view Interruptions() {
  live columns = [
    column("tick", "Tick"), column("stopped", "Stopped"), column("successor", "Replaced by"),
  ]
  live rows = tallies.interruptions(workshop.analysis, playback.trial)
  live table = data_table.table(@rows, row => "{row.tick}", @columns, is_paged: false)

  <p class="muted">"Actions that were cut short in “{playback.situation.title()}”."</p>
  <data_table.Table
    table={@table}
    label="Interrupted actions"
    empty="Nothing is interrupted."
    cards={false}
  >
    view cell(row, field) {
      if field == "tick" {
        <button
          class="link"
          aria-label="Go to tick {row.tick}"
          on.click={playback.go_to(row.tick - 1)}
        >
          "{row.tick}"
        </button>
      } else {
        {@table.cell_text(row, field)}
      }
    }
  </data_table.Table>
}

pub view Totals() {
  live columns = [
    column("title", "Action"), column("ticks", "Ticks"), column("finished", "Done"),
    column("interrupted", "Cut"),
  ]
  live rows = tallies.totals(workshop.analysis, playback.trial)
  live table =
    data_table.table(@rows, row => "{row.node}", @columns, default_sort: "-ticks", is_paged: false)

  <p class="muted">
    "How long each action ran in “{playback.situation.title()}”, and how often it was done or cut short."
  </p>
  <data_table.Table
    table={@table}
    label="Totals for each action"
    empty="The tree has no actions yet."
    cards={false}
  />
}
