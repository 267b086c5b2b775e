// Has the helm, and shares the pointers between the eel, the camera and the tag.
import extra/gestures
import ./helm { Helm, Lever }
import ./rules/eel { Orders }
import ./rules/vector { Vector }
import ./tag
import ./viewport

var hands = Helm()
var pointers = gestures.Pointers.new()
var button_pointers = Set<Int>()

pub live destination = @hands.target

// `ms_left` is what will be left of the contest after this frame.
pub fn begin_frame(time: Int, ms_left: Int) {
  @hands.catch_up(time)
  @hands.expect_bell(time + ms_left)
}

pub fn next_orders(position: Vector) -> Orders { @hands.next_orders(position, viewport.shown) }

// Where the ghost mouth goes next. It jumps to a tap, and the keys slide it.
pub fn steer_ghost(center: Vector, ms: Int) -> Vector {
  target = next_orders(center).target else return center
  @hands.target else center.toward(target, F64(ms) / 400.0 / viewport.shown.zoom)
}

pub fn whole_ms(time_stamp: F64) -> Int { time_stamp.round().to_int_clamped() }

pub fn pull(lever: Lever, time_stamp: F64) { @hands.pull(lever, whole_ms(time_stamp)) }
pub fn let_go(lever: Lever, time_stamp: F64) { @hands.let_go(lever, whole_ms(time_stamp)) }

pub fn cancel() {
  @hands.cancel()
  @button_pointers.clear()
}

pub fn reset() {
  @hands = Helm()
  @button_pointers.clear()
}

// A key that's let go in another window is never reported.
task cancel_on_leaving {
  loop {
    await Window.wait_for(["blur", "visibilitychange"])
    cancel()
  }
}

// A second finger begins a pinch, which shouldn't cost a gulp.
pub fn press_pointer(event: PointerEvent) {
  if event.button != 0 { return }
  tag.press(event)
  @pointers.press(event)
  if @pointers.count() == 1 {
    @hands.press_sea(Vector(event.x, event.y), whole_ms(event.time_stamp))
  } else {
    cancel()
  }
}

pub fn move_pointer(event: PointerEvent) {
  tag.move(event, @pointers.count() > 0)
  motion = @pointers.move(event) else return
  @hands.move_press(Vector(event.x, event.y), whole_ms(event.time_stamp))
  if not @hands.is_holding_sea() { viewport.follow(motion) }
}

pub fn lift_pointer(event: PointerEvent) {
  @pointers.lift(event)
  if @pointers.count() > 0 { return }
  is_tap = @hands.lift_press(viewport.shown, whole_ms(event.time_stamp))
  if is_tap { tag.tap(event) }
}

pub fn cancel_pointer(event: PointerEvent) {
  @pointers.cancel(event)
  cancel()
}

pub fn press_button(event: PointerEvent) {
  if event.button != 0 { return }
  @button_pointers.add(event.id)
  pull(:gulp_button, event.time_stamp)
}

pub fn lift_button(event: PointerEvent) {
  @button_pointers.swap_remove(event.id)
  if @button_pointers.is_empty() { let_go(:gulp_button, event.time_stamp) }
}
