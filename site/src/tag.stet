// Which spot of the sea is tagged. Up close, the animal that's there is named.
import ./rules/vector { Vector }
import ./viewport

// The pixel that a mouse is resting on, or that a finger or the keys have chosen.
pub var pixel: Vector? = none

// A hold, a drag or a pinch tags nothing.
pub fn move(event: PointerEvent, is_pressed: Bool) {
  @pixel = if is_pressed { none } else { Vector(event.x, event.y) }
}

// A finger's tag lasts from its tap to the next touch.
pub fn tap(event: PointerEvent) {
  if event.touch and viewport.shown.is_up_close() { @pixel = Vector(event.x, event.y) }
}

pub fn press(event: PointerEvent) {
  if event.touch { @pixel = none }
}

// A finger leaves whenever it's lifted, and its tag has to outlast that.
pub fn leave(event: PointerEvent) {
  if not event.touch { @pixel = none }
}

pub fn toggle_in_middle() {
  middle = viewport.shown.frame / 2.0
  @pixel = if @pixel == middle { none } else { middle }
}
