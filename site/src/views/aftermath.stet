import ../diving
import ../double_tap
import ../session
import ./clean_filters { CleanFilters }
import ./ghost_panel { GhostPanel }
import ./lamp_panel { LampPanel }
import ./results_dialog { ResultsDialog }

pub view Aftermath() {
  var shows_results = true
  live can_dive = diving.dive.next_depth() is not none

  fn explore() {
    double_tap.ignore_second_tap()
    @shows_results = false
  }

  <GhostPanel/>
  <CleanFilters/>
  <LampPanel/>
  <footer class.crowded={@can_dive}>
    <button on.click={@shows_results = true}>"Results"</button>
    <button class.primary={not @can_dive} on.click={session.play_new_sea()}>
      "Play a new sea"
    </button>
    if @can_dive {
      <button class="primary" on.click={session.dive_deeper()}>"Dive deeper"</button>
    }
  </footer>
  if @shows_results { <ResultsDialog on.close={explore()}/> }
}
