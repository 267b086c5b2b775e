// The part of the sea that the player has chosen to look at.
import extra/gestures { Motion }
import ./camera { Camera }
import ./rules/vector { Vector }

// The camera glides toward its goal, unless it's being dragged.
pub var goal = Camera { frame: Vector(1.0, 1.0) }
pub var shown = Camera { frame: Vector(1.0, 1.0) }

pub fn follow(motion: Motion) {
  is_dragged = motion.pointer_count > 0
  start = if is_dragged { @shown } else { @goal }
  @goal = start.moved(Vector(motion.x, motion.y), Vector(motion.dx, motion.dy), motion.scale)
  if is_dragged { @shown = @goal }
}

pub fn zoom_by(factor: F64) { @goal = @goal.moved(@goal.frame / 2.0, Vector {}, factor) }

pub fn glide(frame: Vector, seconds: F64) {
  @goal.frame = frame
  @shown = @shown.toward(@goal, min(seconds * 8.0, 1.0))
}
