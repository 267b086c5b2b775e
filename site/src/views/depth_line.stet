import ../diving
import ../rules/dive { target }
import ../words

// Names the depth and the target. A dialog can cover the scoreboard, so each has its own.
pub view DepthLine() {
  <p>
    <b>{diving.dive.depth.label}</b>
    <span>
      if diving.dive.is_practice() { "Practice · " }
      "Target: win with {words.points(target)}"
    </span>
  </p>
}
