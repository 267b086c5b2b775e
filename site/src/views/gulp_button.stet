import ../input
import ../session

// Inflates the mouth where the eel is, for as long as it's held.
pub view GulpButton() {
  live caption = match session.now.player().jaw {
    :inflating(_) => "Let go to snap!"
    :digesting(_) => "Swallowing…"
    :shut => if session.gulps_left > 0 { "Hold to gulp" } else { "No gulps left" }
  }

  // With on.pointermove, the button hears of a release even if the pointer has slid off it.
  <button
    id="gulp"
    class="primary"
    autofocus
    disabled={session.gulps_left == 0}
    on.pointerdown={if event.button == 0 { input.pull(:gulp_button) }}
    on.pointermove={}
    on.pointerup={input.let_go(:gulp_button)}
    on.pointercancel={input.cancel()}
    on.contextmenu.prevent={}
  >
    {@caption}
  </button>
}
