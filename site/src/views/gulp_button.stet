import ../frames
import ../input
import ../session

pub view GulpButton() {
  if frames.gulps_left == 0 and frames.now.players_meal() is none {
    <button
      class="primary"
      autofocus
      disabled={session.round.is_skipping}
      on.click={session.skip_to_bell()}
    >
      "Skip to the bell"
    </button>
  } else {
    <HoldButton/>
  }
}

// Inflates the mouth where the eel is, for as long as it's held.
view HoldButton() {
  live caption = match frames.now.player().jaw {
    :shut => "Hold to gulp"
    :inflating(_) => "Let go to snap!"
    :digesting(_) => "Swallowing…"
  }

  // With on.pointermove, the button hears of a release even if the pointer has slid off it.
  <button
    id="gulp"
    class="primary"
    autofocus
    disabled={frames.gulps_left == 0 or frames.now.phase is :over}
    on.pointerdown={input.press_button(event)}
    on.pointermove={}
    on.pointerup={input.lift_button(event)}
    on.pointercancel={input.cancel()}
    on.contextmenu.prevent={}
  >
    {@caption}
  </button>
}
