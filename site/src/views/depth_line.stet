import ../rules/dive { target }
import ../session
import ../words

// Names the depth and the target. A dialog can cover the scoreboard, so each has its own.
pub view DepthLine() {
  <p>
    <b>{session.descent.depth.label}</b>
    <span>
      if session.descent.is_practice() { "Practice · " }
      "Target: win with {words.points(target)}"
    </span>
  </p>
}
