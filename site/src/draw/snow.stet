// Marine snow, which falls like rain. It's drawn as streaks, since every dot has to be an animal.
import browser
import ../rules/quirks { quirks_of }
import ../rules/vector { Vector }

const fall = Vector(-0.16, 1.0)

pub fn draw(pen: CanvasRenderingContext2D, frame: Vector, clock: F64) {
  for nearness in 1..=3 {
    near = F64(nearness)
    pen.begin_path()
    for flake in 0..(frame.x * frame.y / 6000.0 / near).to_int_clamped(0, 400) {
      (across, down) = quirks_of(flake * 4 + nearness)
      moved =
        Vector(across * frame.x, down * frame.y) + fall * clock * near * (50.0 + 40.0 * across)
      head = Vector(moved.x.floor_mod(frame.x), moved.y.floor_mod(frame.y + 50.0))
      tail = head - fall * near * 13.0
      pen.move_to(head.x, head.y)
      pen.line_to(tail.x, tail.y)
    }

    pen.line_width = 0.4 + 0.25 * near
    pen.stroke_style = "rgb(170 200 255 / {0.09 + 0.04 * near})"
    pen.stroke()
  }
}
