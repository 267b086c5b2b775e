// The marks on a frozen sea: where each gulp was taken, and the ghost mouth.
import browser
import math { tau }
import ../camera { Camera }
import ../chart { Part }
import ../colors
import ../rules/hindsight { Mouthful }
import ../rules/sea { Gulp }
import ../rules/vector { Vector }
import ../words
import ./shapes { Pen, circle, label, neon_stroke, stroke }

pub fn draw_past_gulps(pen: Pen, camera: Camera, gulps: [Gulp]) {
  pen.set_line_dash([5.0, 7.0])
  for gulp in gulps {
    circle(pen, camera.to_screen(gulp.mouth.center), F64(gulp.mouth.radius) * camera.scale())
    stroke(pen, colors.of_eel(gulp.eater), 1.2, opacity: 0.6)
  }

  pen.set_line_dash(List<F64>())
}

// The chart goes round the outside, so that it doesn't hide the animals.
pub fn draw_ghost(pen: Pen, camera: Camera, tried: Mouthful) {
  center = camera.to_screen(tried.mouth.center)
  radius = F64(tried.mouth.radius) * camera.scale()
  circle(pen, center, radius + 6.0)
  stroke(pen, colors.deep, 15.0, opacity: 0.8)
  for part in Part.all {
    wedge = part.wedge(tried.haul)
    pen.begin_path()
    pen.arc(center.x, center.y, radius + 8.0, (wedge.from - 0.25) * tau, (wedge.to - 0.25) * tau)
    stroke(pen, part.color, 5.0)
  }

  circle(pen, center, radius)
  neon_stroke(pen, colors.white, 1.5)
  label(
    pen,
    words.change(tried.haul.score()),
    center - Vector(0.0, radius + 28.0),
    colors.white,
    19.0,
  )
}
