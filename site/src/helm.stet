// Turns what the player's hands are doing into orders for the eel. Each `time` is when
// something happened, in ms on the frames' clock. That can be well before it's heard of.
import ./camera { Camera }
import ./rules/eel { Grip, Orders, shortest_hold_ms }
import ./rules/vector { Vector }

// A press on the sea that stays put for this long is a hold, and no longer a tap or a drag.
const hold_delay_ms = 250

// A key or a button that acts for as long as it's down.
pub table Lever | push: Vector      | inflates: Bool {
  left          | Vector(-1.0, 0.0) | false
  right         | Vector(1.0, 0.0)  | false
  up            | Vector(0.0, -1.0) | false
  down          | Vector(0.0, 1.0)  | false
  gulp_key      | Vector(0.0, 0.0)  | true
  gulp_button   | Vector(0.0, 0.0)  | true
}

type Press { pixel: Vector, hold_at: Int, is_hold: Bool = false }

pub type Helm {
  pub readonly target: Vector? = none,
  press: Press? = none,
  levers: Set<Lever> = Set(),
  held_since: Int? = none,
  bell_at: Int? = none,

  // How a hold has ended since the last frame. It's reported even if another hold has begun.
  ending: Grip? = none,
}

pub fn Helm.new() -> Helm { Helm {} }

pub fn Helm.pull(edit self, lever: Lever, time: Int) {
  @levers.add(lever)
  @track_hold(time)
}

pub fn Helm.let_go(edit self, lever: Lever, time: Int) {
  @levers.swap_remove(lever)
  @track_hold(time)
}

pub fn Helm.is_holding_sea(self) -> Bool { @press?.is_hold else false }

pub fn Helm.press_sea(edit self, pixel: Vector, time: Int) {
  @press = Press { pixel, hold_at: time + hold_delay_ms }
}

// A hold that moves steers the eel. Any other press that moves is a drag, which isn't for the eel.
pub fn Helm.move_press(edit self, pixel: Vector, time: Int) {
  @catch_up(time)
  press = @press else return
  @press = if time >= press.hold_at { Press { ..press, pixel } } else { none }
  @track_hold(time)
}

// Returns whether the press was a tap.
pub fn Helm.lift_press(edit self, camera: Camera, time: Int) -> ignorable Bool {
  press = @press.take() else return false
  is_tap = time < press.hold_at
  @target = if is_tap { camera.to_sea(press.pixel) } else { none }
  @track_hold(time)
  is_tap
}

// Lets go of everything, without spending a gulp.
pub fn Helm.cancel(edit self) {
  claim @ending == :canceled

  self = Helm { target: @target, ending: :canceled }
}

// Turns a press that has lasted into a hold.
pub fn Helm.catch_up(edit self, time: Int) {
  press = @press else return
  if time < press.hold_at { return }
  @press = Press { ..press, is_hold: true }
  @track_hold(press.hold_at)
}

// Call this once a frame, with the earliest that the bell can ring.
pub fn Helm.expect_bell(edit self, time: Int) { @bell_at = time }

// Call this once a frame. `position` is where the eel is.
pub fn Helm.next_orders(edit self, position: Vector, camera: Camera) -> Orders {
  claim if old @ending is some(ended) { result.grip == ended }

  if @press is some(press) and press.is_hold { @target = camera.to_sea(press.pixel) }

  var push = Vector {}
  for lever in @levers { push += lever.push }

  grip: Grip = @ending.take() else if @is_held() and not @is_too_late() { :held } else { :released }
  if push == Vector {} { return Orders { target: @target, grip } }

  @target = none
  Orders { target: position + push * 100.0, grip }
}

fn Helm.is_held(self) -> Bool { @is_holding_sea() or @levers.any(lever => lever.inflates) }

// The bell would make a slip of this hold, so it mustn't open the mouth.
fn Helm.is_too_late(self) -> Bool {
  @held_since is some(since) and @bell_at is some(bell) and bell - since < shortest_hold_ms
}

// The eel counts a hold in whole frames, so after a long frame only the helm can tell a slip.
fn Helm.track_hold(edit self, time: Int) {
  if @is_held() {
    @held_since = @held_since else time
  } else if @held_since.take() is some(since) and @ending is none {
    @ending = if time - since >= shortest_hold_ms { :released } else { :canceled }
  }
}
