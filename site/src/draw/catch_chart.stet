// The wedges and figures of the chart inside a full mouth. Its dots are the animals themselves, and
// are on the film.
import browser
import math { tau }
import ../camera { Camera }
import ../chart { Part, hole_radius, rim_radius }
import ../colors
import ../rules/eel { Meal }
import ../rules/mouth { Haul }
import ../rules/sea { Gulp }
import ../rules/vector { Vector }
import ../words
import ./shapes { Pen, fill, label, stroke }

pub fn draw(pen: Pen, camera: Camera, gulp: Gulp, meal: Meal) {
  center = camera.to_screen(gulp.mouth.center)
  radius = F64(gulp.mouth.radius) * camera.scale()
  pen.global_alpha =
    min((F64(meal.ms) - 300.0) / 600.0, 1.0 - meal.deflation() * 8.0).clamp(0.0, 1.0)
  for part in Part.all { draw_wedge(pen, center, radius, part, gulp.haul) }

  size = (radius * 0.14).clamp(13.0, 40.0)
  label(pen, words.change(gulp.haul.score()), center, colors.white, size)
  if gulp.eater is :you {
    draw_legend(pen, center - Vector(0.0, radius + 52.0), gulp.haul)
  }

  pen.global_alpha = 1
}

fn draw_wedge(pen: Pen, center: Vector, radius: F64, part: Part, haul: Haul) {
  wedge = part.wedge(haul)
  (from, to) = ((wedge.from - 0.25) * tau, (wedge.to - 0.25) * tau)
  pen.begin_path()
  pen.arc(center.x, center.y, radius * rim_radius, from, to)
  pen.arc(center.x, center.y, radius * hole_radius, to, from, counterclockwise: true)
  pen.close_path()
  fill(pen, part.color, opacity: if part is :water { 0.55 } else { 0.1 })
  stroke(pen, part.color, 1.5)
}

fn draw_legend(pen: Pen, at: Vector, haul: Haul) {
  pen.begin_path()
  pen.round_rect(at.x - 172.0, at.y - 16.0, 344, 52, 14)
  fill(pen, colors.deep, opacity: 0.85)
  for part in Part.all {
    column = at + Vector(F64(Int(part) - 1) * 112.0, 0.0)
    label(pen, part.label, column, part.color, 13.0)
    label(pen, part.figure(haul), column + Vector(0.0, 20.0), part.color, 19.0)
  }
}
