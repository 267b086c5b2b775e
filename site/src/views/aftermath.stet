import ../session
import ./ghost_panel { GhostPanel }
import ./lamp_panel { LampPanel }
import ./results_dialog { ResultsDialog }

pub view Aftermath() {
  var shows_results = true

  <GhostPanel/>
  <LampPanel/>
  <footer>
    <button on.click={@shows_results = true}>"Results"</button>
    <button class="primary" on.click={session.play_new_sea()}>"Play a new sea"</button>
  </footer>
  if @shows_results { <ResultsDialog on.close={@shows_results = false}/> }
}
