import site
import ./helm { Lever }
import ./input
import ./session
import ./views/aftermath { Aftermath }
import ./views/gulp_button { GulpButton }
import ./views/lamp_panel { LampPanel }
import ./views/scoreboard { Scoreboard }
import ./views/stage { Stage }
import ./views/welcome { Welcome }

const config = site.Config { wasm: ["site/src/engine"] }

view Page() {
  <main class="dark" on.keydown={press_key(event)} on.keyup={release_key(event)}>
    <div class="arena">
      <Scoreboard/>
      <Stage/>
    </div>
    <aside>
      match session.screen {
        :welcome => <Welcome/>
        :contest => {
          <LampPanel/>
          <GulpButton/>
        }
        :aftermath => <Aftermath/>
      }
    </aside>
  </main>
}

fn press_key(event: KeyEvent) {
  if event.key == "Escape" { input.cancel() }
  lever = input.lever_of(event.code) else return
  if not is_in_use(lever) or event.ctrl or event.meta or event.alt { return }
  input.pull(lever)
  event.prevent_default()
}

fn release_key(event: KeyEvent) {
  lever = input.lever_of(event.code) else return
  input.let_go(lever)

  // Otherwise Space would also click whichever button has the focus.
  if is_in_use(lever) { event.prevent_default() }
}

fn is_in_use(lever: Lever) -> Bool {
  if lever.inflates {
    session.screen is :contest and session.gulps_left > 0
  } else {
    session.screen is not :welcome
  }
}
