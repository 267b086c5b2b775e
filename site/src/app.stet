import site
import ./input
import ./session
import ./views/gulp_button { GulpButton }
import ./views/lamp_panel { LampPanel }
import ./views/scoreboard { Scoreboard }
import ./views/stage { Stage }
import ./views/welcome { Welcome }

const config = site.Config { wasm: ["site/src/engine"] }

view Page() {
  <main class="dark" on.keydown={press_key(event)} on.keyup={release_key(event)}>
    <div class="arena">
      <Scoreboard/>
      <Stage/>
    </div>
    <aside>
      match session.phase {
        :waiting => <Welcome/>
        :playing => {
          <LampPanel/>
          <GulpButton/>
        }
        :over => <LampPanel/>
      }
    </aside>
  </main>
}

fn press_key(event: KeyEvent) {
  if event.key == "Escape" { input.cancel() }
  if session.phase is not :playing or event.ctrl or event.meta or event.alt { return }
  input.pull(input.lever_of(event.code) else return)
  event.prevent_default()
}

fn release_key(event: KeyEvent) {
  input.let_go(input.lever_of(event.code) else return)

  // Otherwise Space would also click whichever button has the focus.
  if session.phase is :playing { event.prevent_default() }
}
