// Turns what the player's hands are doing into orders for the eel.
import ./camera { Camera }
import ./rules/eel { Orders }
import ./rules/vector { Vector }

// A press on the sea that stays put for this long is a hold, and no longer a tap or a drag.
const hold_delay_ms = 250

// A key or a button that acts for as long as it's down.
pub table Lever | push: Vector      | inflates: Bool {
  left          | Vector(-1.0, 0.0) | false
  right         | Vector(1.0, 0.0)  | false
  up            | Vector(0.0, -1.0) | false
  down          | Vector(0.0, 1.0)  | false
  gulp_key      | Vector(0.0, 0.0)  | true
  gulp_button   | Vector(0.0, 0.0)  | true
}

type Press { pixel: Vector, ms: Int = 0 }

pub type Helm {
  pub readonly target: Vector? = none,
  press: Press? = none,
  levers: Set<Lever> = Set(),
  was_canceled: Bool = false,
}

pub fn Helm.new() -> Helm { Helm {} }

pub fn Helm.pull(edit self, lever: Lever) { @levers.add(lever) }
pub fn Helm.let_go(edit self, lever: Lever) { @levers.swap_remove(lever) }

pub fn Helm.is_holding_sea(self) -> Bool { (@press?.ms else 0) >= hold_delay_ms }

pub fn Helm.press_sea(edit self, pixel: Vector) { @press = Press { pixel } }

// A hold that moves steers the eel. Any other press that moves is a drag, which isn't for the eel.
pub fn Helm.move_press(edit self, pixel: Vector) {
  @press = if @is_holding_sea() { Press { pixel, ms: hold_delay_ms } } else { none }
}

pub fn Helm.lift_press(edit self, camera: Camera) {
  press = @press else return
  @target = if @is_holding_sea() { none } else { camera.to_sea(press.pixel) }
  @press = none
}

// Lets go of everything, without spending a gulp.
pub fn Helm.cancel(edit self) { self = Helm { target: @target, was_canceled: true } }

// Call this once a frame. `position` is where the eel is.
pub fn Helm.next_orders(edit self, position: Vector, camera: Camera, ms: Int) -> Orders {
  claim if old @was_canceled { result.grip is :canceled }

  if edit @press is some(press) {
    press.ms += ms
    if press.ms >= hold_delay_ms { @target = camera.to_sea(press.pixel) }
  }

  var push = Vector {}, is_held = @is_holding_sea()
  for lever in @levers {
    push += lever.push
    is_held = is_held or lever.inflates
  }

  grip: eel.Grip = if @was_canceled { :canceled } else if is_held { :held } else { :released }
  @was_canceled = false
  if push == Vector {} { return Orders { target: @target, grip } }

  @target = none
  Orders { target: position + push * 100.0, grip }
}
