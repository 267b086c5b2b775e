// Small marks that help the player find their way about.
import browser
import ../camera { Camera }
import ../colors
import ../light/bodies { length_of }
import ../rules/contest { Entrant }
import ../rules/contestant { Contestant }
import ../rules/eel { Eel }
import ../rules/sea { Gulp }
import ../rules/spotting { Specimen }
import ../rules/vector { Vector }
import ../words
import ./catch_chart
import ./shapes { Pen, circle, fill, label, lines, neon_stroke, stroke }

// Half the size of the longest name, in pixels.
const name_reach = Vector(26.0, 9.0)

// A name at the edge leaves this much room for its pointer.
const edge_margin = Vector(52.0, 38.0)

// An eel's name goes over its head, or at the edge if that's out of view. It's left off the
// chart of the gulp that's `shown` to the player.
fn place_of_name(camera: Camera, eel: Eel, shown: Gulp?) -> Vector? {
  head = camera.to_screen(eel.position)
  at = if not camera.shows(head) {
    camera.kept_inside(head, edge_margin)
  } else if eel.jaw is :digesting(_) {
    return none
  } else {
    camera.kept_inside(head - Vector(0.0, eel.bulge() * camera.scale() + 22.0), name_reach)
  }

  if is_on_chart(camera, at, shown) { none } else { at }
}

fn is_on_chart(camera: Camera, at: Vector, shown: Gulp?) -> Bool {
  shown is some(gulp) and catch_chart.overlaps(camera, gulp, at, name_reach)
}

// The name of an eel that's out of view has a `pointer`, which is a triangle that shows the way.
pub type Name { at: Vector, pointer: List<Vector> }

fn Name.new(camera: Camera, eel: Eel, at: Vector) -> Name {
  head = camera.to_screen(eel.position)
  if camera.shows(head) { return Name { at, pointer: [] } }

  way = (head - at).unit()
  (base, side) = (at + Vector(way.x * 34.0, way.y * 16.0), way.quarter_turn() * 6.0)
  Name { at, pointer: [base + side, base + way * 10.0, base - side] }
}

// The top left and bottom right of the name with its pointer.
fn Name.bounds(self) -> (Vector, Vector) {
  var low = @at - name_reach, high = @at + name_reach
  for point in @pointer {
    low = Vector(min(low.x, point.x), min(low.y, point.y))
    high = Vector(max(high.x, point.x), max(high.y, point.y))
  }

  (low, high)
}

fn Name.overlaps(self, other: Name) -> Bool {
  ((low, high), (other_low, other_high)) = (@bounds(), other.bounds())
  low.x < other_high.x and other_low.x < high.x and low.y < other_high.y and other_low.y < high.y
}

// The ways that a name can step aside, from the shortest up.
const sidesteps = List
  .filled_by(7 * 49, i => Vector(F64(i % 7 - 3) * 28.0, F64(i / 7 - 24) * 5.0))
  .sorted_by(step => step.dot(step).to_int_clamped())

// Each entrant's name is as near its own place as it can be without lying on an earlier one.
pub fn place_names(camera: Camera, entrants: [Entrant], shown: Gulp?) -> List<Name?> {
  var names = List<Name?>()
  for entrant in entrants { names.push(place_among(names, camera, entrant.eel, shown)) }
  names
}

fn place_among(others: [Name?], camera: Camera, eel: Eel, shown: Gulp?) -> Name? {
  wanted = try place_of_name(camera, eel, shown)
  margin = if camera.shows(camera.to_screen(eel.position)) { name_reach } else { edge_margin }
  for step in sidesteps {
    name = Name(camera, eel, camera.kept_inside(wanted + step, margin))
    is_crowded = others.any(other => other is some(placed) and placed.overlaps(name))
    if not is_crowded and not is_on_chart(camera, name.at, shown) { return name }
  }

  none
}

pub fn Name.draw(self, pen: Pen, who: Contestant) {
  if not @pointer.is_empty() {
    lines(pen, @pointer)
    fill(pen, colors.of_eel(who))
  }

  label(pen, who.label, @at, colors.of_eel(who), 13.0)
}

pub fn draw_destination(pen: Pen, camera: Camera, destination: Vector) {
  circle(pen, camera.to_screen(destination), 9.0)
  neon_stroke(pen, colors.of_eel(:you), 2.0)
}

pub fn draw_specimen(pen: Pen, camera: Camera, specimen: Specimen) {
  at = camera.to_screen(specimen.animal.motion.position)
  radius = 0.65 * length_of(specimen.animal.traits) * camera.scale() + 4.0
  circle(pen, at, radius)
  stroke(pen, colors.white, 1.5, opacity: 0.8)

  tag = camera.kept_inside(at - Vector(0.0, radius + 32.0), Vector(135.0, 30.0))
  pen.begin_path()
  pen.round_rect(tag.x - 130.0, tag.y - 25.0, 260, 50, 12)
  fill(pen, colors.deep, opacity: 0.9)
  (title, details) = describe(specimen)
  label(pen, title, tag - Vector(0.0, 9.0), colors.white, 14.0)
  label(
    pen,
    details,
    tag + Vector(0.0, 11.0),
    colors.of_species(specimen.animal.traits.species),
    12.0,
  )
}

fn describe(specimen: Specimen) -> (Text, Text) {
  traits = specimen.animal.traits
  worth = words.change(traits.food() - traits.junk())
  (
    "{traits.species.name} no. {(specimen.id + 1).with_commas()}: {worth}",
    "size {traits.size} · glow {traits.glow} · richness {traits.richness}",
  )
}
