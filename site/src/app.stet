import site
import widgets/shortcuts
import ./colors
import ./commands
import ./diving
import ./frames
import ./helm { Lever }
import ./input
import ./records
import ./session
import ./speaker
import ./views/aftermath { Aftermath }
import ./views/gulp_button { GulpButton }
import ./views/help_dialog { HelpDialog }
import ./views/lamp_panel { LampPanel }
import ./views/scoreboard { Scoreboard }
import ./views/stage { Stage }
import ./views/welcome { Welcome }

const config = site.Config { wasm: ["site/src/engine"] }

// Only a contest's start and its bell can change the remembered dive, and each has claims about
// when it does. The records and the mute button have keys of their own.
claim never uses Storage.set except [
  diving.after_start,
  diving.after_bell,
  records.update,
  speaker.toggle,
]

var listener = shortcuts.Listener()

view Page() {
  live water = colors.of_water(diving.dive.depth)

  <main class="dark" on.keydown={press_key(event)} on.keyup={release_key(event)}>
    <div class="arena" style.background-color="{@water.for_style()}">
      <Scoreboard/>
      <Stage/>
    </div>
    // Each screen opens at its top, however far the last one was scrolled.
    <aside key={(session.round.number, session.screen)}>
      match session.screen {
        :welcome => <Welcome/>
        :contest => {
          <LampPanel/>
          <GulpButton/>
        }
        :aftermath => <Aftermath/>
      }
    </aside>
    if session.is_paused { <HelpDialog on.close={session.carry_on()}/> }
    // A tap that begins on this does nothing, even if it's lifted after this has gone.
    if input.is_ignoring_taps {
      <div class="shield" on.touchstart.prevent={} on.mousedown.prevent={}></div>
    }
  </main>
}

fn press_key(event: KeyEvent) {
  input.ignore_held_space(event)
  is_plain = not (event.ctrl or event.meta or event.alt)
  if is_plain and input.lever_of(event.code) is some(lever) and is_in_use(lever) {
    // A key that's still down after a gulp was called off mustn't begin another by repeating.
    if not event.repeat { input.pull(lever, event.time_stamp) }
    event.prevent_default()
  } else if commands.chosen_by(edit @listener, event) is some(chosen) {
    commands.run(chosen)
  }
}

fn release_key(event: KeyEvent) {
  lever = input.lever_of(event.code) else return
  input.let_go(lever, event.time_stamp)

  // Otherwise Space would also click whichever button has the focus.
  if is_in_use(lever) { event.prevent_default() }
}

fn is_in_use(lever: Lever) -> Bool {
  if lever.inflates {
    session.screen is :contest and frames.gulps_left > 0
  } else {
    session.screen is not :welcome
  }
}
