// Small marks that help the player find their way about.
import browser
import ../camera { Camera }
import ../colors
import ../light/bodies { length_of }
import ../rules/contest { Entrant }
import ../rules/eel { Eel }
import ../rules/sea { Gulp }
import ../rules/spotting { Specimen }
import ../rules/vector { Vector }
import ../words
import ./catch_chart
import ./shapes { Pen, circle, fill, label, lines, neon_stroke, stroke }

// Half the size of the longest name, in pixels.
const name_reach = Vector(26.0, 9.0)

// An eel's name goes over its head, or at the edge if that's out of view. It's left off the
// chart of the gulp that's `shown` to the player.
fn place_of_name(camera: Camera, eel: Eel, shown: Gulp?) -> Vector? {
  head = camera.to_screen(eel.position)
  at = if not camera.shows(head) {
    camera.kept_inside(head, Vector(52.0, 38.0))
  } else if eel.jaw is :digesting(_) {
    return none
  } else {
    camera.kept_inside(head - Vector(0.0, eel.bulge() * camera.scale() + 22.0), name_reach)
  }

  if shown is some(gulp) and catch_chart.overlaps(camera, gulp, at, name_reach) { return none }
  at
}

// The name of an eel that's out of view points the way to it.
pub fn draw_name(pen: Pen, camera: Camera, entrant: Entrant, shown: Gulp?) {
  at = place_of_name(camera, entrant.eel, shown) else return
  color = colors.of_eel(entrant.who)
  head = camera.to_screen(entrant.eel.position)
  if not camera.shows(head) {
    way = (head - at).unit()
    base = at + Vector(way.x * 34.0, way.y * 16.0)
    lines(pen, [
      base + way.quarter_turn() * 6.0,
      base + way * 10.0,
      base - way.quarter_turn() * 6.0,
    ])
    fill(pen, color)
  }

  label(pen, entrant.who.label, at, color, 13.0)
}

pub fn draw_destination(pen: Pen, camera: Camera, destination: Vector) {
  circle(pen, camera.to_screen(destination), 9.0)
  neon_stroke(pen, colors.of_eel(:you), 2.0)
}

pub fn draw_specimen(pen: Pen, camera: Camera, specimen: Specimen) {
  at = camera.to_screen(specimen.animal.motion.position)
  radius = 0.65 * length_of(specimen.animal.traits) * camera.scale() + 4.0
  circle(pen, at, radius)
  stroke(pen, colors.white, 1.5, opacity: 0.8)

  tag = camera.kept_inside(at - Vector(0.0, radius + 32.0), Vector(135.0, 30.0))
  pen.begin_path()
  pen.round_rect(tag.x - 130.0, tag.y - 25.0, 260, 50, 12)
  fill(pen, colors.deep, opacity: 0.9)
  (title, details) = describe(specimen)
  label(pen, title, tag - Vector(0.0, 9.0), colors.white, 14.0)
  label(
    pen,
    details,
    tag + Vector(0.0, 11.0),
    colors.of_species(specimen.animal.traits.species),
    12.0,
  )
}

fn describe(specimen: Specimen) -> (Text, Text) {
  traits = specimen.animal.traits
  worth = words.change(traits.food() - traits.junk())
  (
    "{traits.species.name} no. {(specimen.id + 1).with_commas()}: {worth}",
    "size {traits.size} · glow {traits.glow} · richness {traits.richness}",
  )
}
