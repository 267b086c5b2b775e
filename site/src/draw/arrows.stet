// The arrow that a long search draws for a rival. It grows and brightens with the rival's
// suspicion.
import browser
import ../camera { Camera }
import ../colors { Color }
import ../rules/contest { Entrant }
import ../rules/vector { Vector }
import ./shapes { Pen, lines, neon_stroke, stroke }

const chevron_spacing = 24.0

// `start` and `length` are in pixels, and `strength` is from 0 to 1.
type Arrow { start: Vector, forward: Vector, length: F64, strength: F64 }

fn arrow_of(camera: Camera, entrant: Entrant) -> Arrow? {
  rival = try entrant.rival
  if rival.suspicion < 0.15 or entrant.eel.jaw is not :shut { return none }

  forward = (rival.hunch - entrant.eel.position).unit()
  start = camera.to_screen(entrant.eel.position + forward * 45.0)
  length = (camera.to_screen(rival.hunch) - start).dot(forward) * min(rival.suspicion * 1.2, 0.8)

  // On a small canvas there may be room for nothing but its head.
  if length <= 0.0 { return none }
  Arrow { start, forward, length, strength: rival.suspicion }
}

pub fn draw(pen: Pen, camera: Camera, entrant: Entrant, clock: F64) {
  Arrow { start, forward, length, strength } = arrow_of(camera, entrant) else return
  color = colors.of_eel(entrant.who)
  size = 4.0 + 6.0 * strength
  var along = (clock * 70.0).floor_mod(chevron_spacing)
  while along < length - size {
    tip = start + forward * along
    opacity = strength * (0.5 + 0.5 * along / length)
    if camera.shows(tip) { draw_chevron(pen, tip, forward * size, color, opacity) }
    along += chevron_spacing
  }

  draw_chevron(pen, start + forward * length, forward * size * 2.0, color, strength)
}

// A dark edge keeps it readable over a bright stream.
fn draw_chevron(pen: Pen, tip: Vector, forward: Vector, color: Color, opacity: F64) {
  width = forward.length() * 0.24
  lines(pen, [tip - forward + forward.quarter_turn(), tip, tip - forward - forward.quarter_turn()])
  stroke(pen, colors.deep, width + 6.0, opacity: opacity)
  neon_stroke(pen, color, width, opacity: opacity)
}
