import extra/data_table { column }
import widgets/dialog
import ../diving
import ../frames
import ../keys
import ../records
import ../results
import ../session
import ../words
import ./depth_line { DepthLine }
import ./dive_log { DiveLog }

const columns = [
  column("place", "#", sortable: false),
  column("eel", "Eel", sortable: false),
  column("food", "Food", sortable: false),
  column("junk", "Junk", sortable: false),
  column("water", "Seawater", sortable: false),
  column("total", "Total", sortable: false),
]

pub view ResultsDialog(on.close) {
  live table = data_table.table(results.rows_of(frames.now.gulps), row => row.eel, columns)
  live can_dive = diving.dive.next_depth() is not none

  <dialog.AlertDialog id="results" aria-label="Results" on.close={on.close()}>
    <DepthLine/>
    <h2>{results.verdict(frames.now.gulps)}</h2>
    <data_table.Table table={@table} label="Results" cards={false}>
      view cell(row, field) {
        match field {
          "food" => <span class="food">{words.change(row.food)}</span>
          "junk" => <span class="junk">{words.change(row.junk)}</span>
          "water" => <span class="water">{words.change(row.water)}</span>
          "total" => <b>{words.points(row.total)}</b>
          else => "{@table.cell_text(row, field)}"
        }
      }
    </data_table.Table>
    <DiveLog/>
    if records.best_total.value is some(best) {
      <p id="record" class="muted">
        "That was sea {session.round.seed}. Your best total in any sea is {words.points(best)}."
      </p>
    }
    <footer on.keydown={keys.spare_buttons(event, :results)}>
      if @can_dive {
        <button class="primary" on.click={session.dive_deeper()}>"Dive deeper"</button>
      }
      <button class.primary={not @can_dive} autofocus on.click={on.close()}>
        "Explore the frozen sea"
      </button>
      <button on.click={session.play_again()}>"Same sea"</button>
      <button on.click={session.play_new_sea()}>"New sea"</button>
    </footer>
  </dialog.AlertDialog>
}
