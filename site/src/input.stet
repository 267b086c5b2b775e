// Shares the pointer and the keys between the eel and the camera.
import extra/gestures
import ./helm { Helm, Lever }
import ./rules/eel { Orders }
import ./rules/vector { Vector }
import ./viewport

const double_tap_time = 350ms

var hands = Helm()
var pointers = gestures.Pointers.new()
var button_pointers = Set<Int>()

// The pixel that a mouse is resting on, or that a finger or the keys have chosen.
pub var hover: Vector? = none
pub live destination = @hands.target

// `ms_left` is what will be left of the contest after this frame.
pub fn begin_frame(time: Int, ms_left: Int) {
  @hands.catch_up(time)
  @hands.expect_bell(time + ms_left)
}

pub fn next_orders(position: Vector) -> Orders { @hands.next_orders(position, viewport.shown) }

// Where the ghost mouth goes next. It jumps to a tap, and the keys slide it.
pub fn steer_ghost(center: Vector, ms: Int) -> Vector {
  target = next_orders(center).target else return center
  @hands.target else center.toward(target, F64(ms) / 400.0 / viewport.shown.zoom)
}

pub fn whole_ms(time_stamp: F64) -> Int { time_stamp.round().to_int_clamped() }

pub fn pull(lever: Lever, time_stamp: F64) { @hands.pull(lever, whole_ms(time_stamp)) }
pub fn let_go(lever: Lever, time_stamp: F64) { @hands.let_go(lever, whole_ms(time_stamp)) }

pub fn cancel() {
  @hands.cancel()
  @button_pointers.clear()
}

pub fn reset() {
  @hands = Helm()
  @button_pointers.clear()
}

// A key that's let go in another window is never reported.
task cancel_on_leaving {
  loop {
    await Window.wait_for(["blur", "visibilitychange"])
    cancel()
  }
}

// A second finger begins a pinch, which shouldn't cost a gulp.
pub fn press_pointer(event: PointerEvent) {
  if event.button != 0 { return }
  if event.touch { @hover = none }
  @pointers.press(event)
  if @pointers.count() == 1 {
    @hands.press_sea(Vector(event.x, event.y), whole_ms(event.time_stamp))
  } else {
    cancel()
  }
}

pub fn move_pointer(event: PointerEvent) {
  @hover = if @pointers.count() == 0 { Vector(event.x, event.y) } else { none }
  motion = @pointers.move(event) else return
  @hands.move_press(Vector(event.x, event.y), whole_ms(event.time_stamp))
  if not @hands.is_holding_sea() { viewport.follow(motion) }
}

pub fn lift_pointer(event: PointerEvent) {
  @pointers.lift(event)
  if @pointers.count() > 0 { return }
  is_tap = @hands.lift_press(viewport.shown, whole_ms(event.time_stamp))
  if is_tap and event.touch and viewport.shown.is_up_close() { @hover = Vector(event.x, event.y) }
}

// A finger leaves whenever it's lifted, and its tag has to outlast that.
pub fn leave_sea(event: PointerEvent) {
  if not event.touch { @hover = none }
}

pub fn toggle_hover() {
  middle = viewport.shown.frame / 2.0
  @hover = if @hover == middle { none } else { middle }
}

pub fn cancel_pointer(event: PointerEvent) {
  @pointers.cancel(event)
  cancel()
}

pub fn press_button(event: PointerEvent) {
  if event.button != 0 { return }
  @button_pointers.add(event.id)
  pull(:gulp_button, event.time_stamp)
}

pub fn lift_button(event: PointerEvent) {
  @button_pointers.swap_remove(event.id)
  if @button_pointers.is_empty() { let_go(:gulp_button, event.time_stamp) }
}

// Call this when a button gives way to something else, which a double tap would otherwise hit.
pub action ignore_second_tap() {
  restart if running

  await sleep(double_tap_time)
}

pub live is_ignoring_taps = ignore_second_tap.running

// Call this round a slider, whose arrow keys would otherwise steer.
pub fn keep_arrows(event: KeyEvent) {
  if event.key.starts_with("Arrow") { event.stop_propagation() }
}

// Call this round a button that takes the focus by itself. Space may be down when it does.
pub fn ignore_held_space(event: KeyEvent) {
  if event.repeat and event.code == "Space" { event.prevent_default() }
}

// Call this round a button that takes the focus from one that Enter may just have pressed.
pub fn ignore_held_enter(event: KeyEvent) {
  if event.repeat and event.key == "Enter" { event.prevent_default() }
}

pub table lever_of(key_code: Str) -> Lever? {
  "ArrowLeft" or "KeyA"  => :left
  "ArrowRight" or "KeyD" => :right
  "ArrowUp" or "KeyW"    => :up
  "ArrowDown" or "KeyS"  => :down
  "Space"                => :gulp_key
  else                   => none
}
