// The wedges and figures of the chart inside a full mouth. Its dots are the animals themselves, and
// are on the film.
import browser
import math { tau }
import ../camera { Camera }
import ../chart { Part, hole_radius, rim_radius }
import ../colors { Color }
import ../rules/eel { Meal }
import ../rules/mouth { Haul }
import ../rules/sea { Gulp }
import ../rules/vector { Vector }
import ../words
import ./shapes { Pen, fill, label, stroke }

const legend_size = Vector(344.0, 52.0)

pub fn draw(pen: Pen, camera: Camera, gulp: Gulp, meal: Meal) {
  // The middle of every eel's chart says what its gulp scored.
  claim any label(_, text, at, _, _) returned _ {
    text == words.change(gulp.haul.score()) and identical(at, camera.to_screen(gulp.mouth.center))
  }

  claim if gulp.eater is :you {
    every part: Part {
      any label(_, text, _, _, _) returned _ { text == part.figure(gulp.haul) }
    }
  }

  center = camera.to_screen(gulp.mouth.center)
  radius = F64(gulp.mouth.radius) * camera.scale()
  pen.global_alpha =
    min((F64(meal.ms) - 300.0) / 600.0, 1.0 - meal.deflation() * 8.0).clamp(0.0, 1.0)
  for part in Part.all { draw_wedge(pen, center, radius, part, gulp.haul) }

  size = (radius * 0.14).clamp(13.0, 40.0)
  label(pen, words.change(gulp.haul.score()), center, colors.white, size)
  if gulp.eater is :you { legend_of(camera, gulp).draw(pen) }

  pen.global_alpha = 1
}

// Whether the player's chart or its legend overlaps the box that has this `reach` from `middle`.
pub fn overlaps(camera: Camera, gulp: Gulp, middle: Vector, reach: Vector) -> Bool {
  legend = legend_of(camera, gulp)
  half = legend.size / 2.0
  gap_between(legend.corner + half, middle, reach + half) == 0.0
    or gap_between(camera.to_screen(gulp.mouth.center), middle, reach)
      <= F64(gulp.mouth.radius) * camera.scale()
}

// How far `point` is from the box that has this `reach` from `middle`.
fn gap_between(point: Vector, middle: Vector, reach: Vector) -> F64 {
  offset = point - middle
  Vector(max(offset.x.abs() - reach.x, 0.0), max(offset.y.abs() - reach.y, 0.0)).length()
}

fn draw_wedge(pen: Pen, center: Vector, radius: F64, part: Part, haul: Haul) {
  wedge = part.wedge(haul)
  (from, to) = ((wedge.from - 0.25) * tau, (wedge.to - 0.25) * tau)
  pen.begin_path()
  pen.arc(center.x, center.y, radius * rim_radius, from, to)
  pen.arc(center.x, center.y, radius * hole_radius, to, from, counterclockwise: true)
  pen.close_path()
  fill(pen, part.color, opacity: if part is :water { 0.55 } else { 0.1 })
  stroke(pen, part.color, 1.5)
}

type Caption { text: Text, at: Vector, color: Color, size: F64 }
type Legend { corner: Vector, size: Vector, captions: List<Caption> }

// It goes above the chart, and moves or shrinks as far as it must to fit there in a close-up.
fn legend_of(camera: Camera, gulp: Gulp) -> Legend {
  top = gulp.mouth.center - Vector(0.0, F64(gulp.mouth.radius))
  headroom = camera.framing(gulp.mouth).to_screen(top).y
  scale = min(min(camera.frame.x / legend_size.x, headroom / legend_size.y), 1.0)
  half = legend_size * scale / 2.0
  corner = camera.kept_inside(camera.to_screen(top) - Vector(0.0, half.y + 16.0), half) - half
  var captions = List<Caption>()
  for part in Part.all {
    for (text, down, size) in [("{part.label}", 16.0, 13.0), (part.figure(gulp.haul), 36.0, 19.0)] {
      at = corner + Vector(60.0 + F64(Int(part)) * 112.0, down) * scale
      captions.push(Caption { text, at, color: part.color, size: size * scale })
    }
  }

  Legend { corner, size: legend_size * scale, captions }
}

fn Legend.draw(self, pen: Pen) {
  pen.begin_path()
  pen.round_rect(@corner.x, @corner.y, @size.x, @size.y, 14)
  fill(pen, colors.deep, opacity: 0.85)
  for caption in @captions {
    label(pen, caption.text, caption.at, caption.color, caption.size)
  }
}
