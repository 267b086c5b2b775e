// Marine snow, which falls like rain. It's drawn as streaks, since every dot has to be an animal.
import browser
import ../rules/depth { Depth }
import ../rules/quirks { quirks_of }
import ../rules/vector { Vector }

const fall = Vector(-0.16, 1.0)

table heaviness(depth: Depth) -> F64 {
  :twilight => 1.0
  :midnight => 1.7
  :abyss    => 2.8
}

// A nearer flake is longer and faster, and there are fewer of them.
fn streak_of(nearness: Int, depth: Depth) -> Vector {
  fall * (8.0 + F64(nearness) * 12.0) * heaviness(depth).pow(0.25)
}

fn heads_of(nearness: Int, depth: Depth, frame: Vector, clock: F64) -> List<Vector> {
  count = min(frame.x * frame.y / 2400.0, 700.0) * heaviness(depth) / F64(nearness)
  (pace, lowest) = (F64(nearness) * heaviness(depth).sqrt(), frame.y + streak_of(nearness, depth).y)
  List.filled_by(count.to_int_clamped(0, 2000), flake => {
    (across, down) = quirks_of(flake * 4 + nearness)

    // If a flake's speed went by its column, the slant would in time gather them all in one place.
    (haste, _) = quirks_of(-flake * 4 - nearness)
    moved = Vector(across * frame.x, down * frame.y) + fall * clock * pace * (90.0 + 50.0 * haste)
    Vector(moved.x.floor_mod(frame.x), moved.y.floor_mod(lowest))
  })
}

pub fn draw(pen: CanvasRenderingContext2D, frame: Vector, clock: F64, depth: Depth) {
  for nearness in 1..=3 {
    near = F64(nearness)
    (heads, streak) = (heads_of(nearness, depth, frame, clock), streak_of(nearness, depth))
    pen.line_width = 0.65 + 0.3 * near
    pen.stroke_style = "rgb(185 210 255 / {0.15 + 0.05 * near})"

    // The second stroke makes a streak brightest at its head.
    for length in [1.0, 0.45] {
      pen.begin_path()
      for head in heads {
        tail = head - streak * length
        pen.move_to(head.x, head.y)
        pen.line_to(tail.x, tail.y)
      }

      pen.stroke()
    }
  }
}
