// The part of the sea that the player has chosen to look at.
import extra/gestures { Motion }
import ./camera { Camera }
import ./rules/mouth { Mouth }
import ./rules/vector { Vector }

const pan_pixels = 32.0

// The camera glides toward its goal, unless it's being dragged.
pub var goal = Camera { frame: Vector(1.0, 1.0) }
pub var shown = Camera { frame: Vector(1.0, 1.0) }

pub fn follow(motion: Motion) {
  is_dragged = motion.pointer_count > 0
  start = if is_dragged { @shown } else { @goal }
  @goal = start.moved(Vector(motion.x, motion.y), Vector(motion.dx, motion.dy), motion.scale)
  if is_dragged { @shown = @goal }
}

pub fn zoom_by(factor: F64) { @goal = @goal.moved(@goal.frame / 2.0, Vector {}, factor) }

// The camera stops at a zoom of 1, where it's centered on the sea.
pub fn show_whole_sea() { zoom_by(0.0) }

pub fn pan(way: Vector) {
  @goal = @goal.moved(@goal.frame / 2.0, way * -pan_pixels, 1.0)
}

pub fn center_on(point: Vector) { @goal = @goal.aimed_at(point, @goal.zoom) }
pub fn look_at(mouth: Mouth) { @goal = @goal.framing(mouth) }

// The camera visits a `close_up` for as long as there is one, and then goes back to its goal.
pub fn glide(frame: Vector, close_up: Mouth?, seconds: F64) {
  @goal.frame = frame
  aim = if close_up is some(mouth) { @goal.framing(mouth) } else { @goal }
  is_instant = Window.matches_media("(prefers-reduced-motion: reduce)")
  @shown = @shown.toward(aim, if is_instant { 1.0 } else { min(seconds * 7.0, 1.0) })
}
