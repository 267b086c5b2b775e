import site
import ./colors
import ./diving
import ./double_tap
import ./keys
import ./records
import ./session
import ./speaker
import ./views/aftermath { Aftermath }
import ./views/gulp_button { GulpButton }
import ./views/help_dialog { HelpDialog }
import ./views/lamp_panel { LampPanel }
import ./views/scoreboard { Scoreboard }
import ./views/stage { Stage }
import ./views/welcome { Welcome }

const config = site.Config { wasm: ["site/src/engine"] }

// Only a contest's start and its bell can change the remembered dive, and each has claims about
// when it does. The records and the mute button have keys of their own.
claim never uses Storage.set except [
  diving.after_start,
  diving.after_bell,
  records.update,
  speaker.toggle,
]

view Page() {
  live water = colors.of_water(diving.dive.depth)

  <main class="dark" on.keydown={keys.press(event)} on.keyup={keys.release(event)}>
    <div class="arena" style.background-color="{@water.for_style()}">
      <Scoreboard/>
      <Stage/>
    </div>
    // Each screen opens at its top, however far the last one was scrolled.
    <aside key={(session.round.number, session.screen)}>
      match session.screen {
        :welcome => <Welcome/>
        :contest => {
          <LampPanel/>
          <GulpButton/>
        }
        :aftermath => <Aftermath/>
      }
    </aside>
    if session.is_paused { <HelpDialog on.close={session.carry_on()}/> }
    <double_tap.Shield/>
  </main>
}
