// Draws every animal that can be seen onto a film.
import ../camera { Camera }
import ../colors
import ../rules/animal { Animal }
import ../rules/contest { Contest }
import ../rules/filter { Filter }
import ../rules/quirks { direction, quirks_of }
import ../rules/swimming { hurrying_speed }
import ../rules/vector { Vector }
import ./film { Film }

// What's the same for every animal in one picture. `origin` is the pixel that the sea's origin is
// at.
type Shot { origin: Vector, scale: F64, clock: F64, gain: F64 }

// The film has as many pixels as the camera's frame.
pub fn expose(contest: Contest, filter: Filter, camera: Camera) -> Film {
  var film = Film(side(camera.frame.x), side(camera.frame.y))
  shot = Shot {
    origin: camera.to_screen(Vector {}),
    scale: camera.scale(),
    clock: F64(contest.sea_ms) / 1000.0,

    // In a small picture more animals share each pixel, so each has to be dimmer.
    gain: min(camera.scale() * 1.5, 1.5),
  }

  for id, animal in contest.sea.animals {
    if animal.is_swimming() and filter.shows(animal.traits) {
      draw_swimmer(edit film, shot, id, animal)
    }
  }

  film
}

fn side(pixels: F64) -> u16 { u16(pixels.to_int_clamped(1, 0xffff)) }

inline fn draw_swimmer(edit film: Film, shot: Shot, id: Int, animal: Animal) {
  at = shot.origin + animal.motion.position * shot.scale
  (phase, temper) = quirks_of(id)
  twinkle = 1.0 + 0.35 * direction(phase + shot.clock * (0.4 + temper)).x
  strength = shot.gain * twinkle * (0.55 + F64(animal.traits.glow) * 0.006)
  color = colors.of_species(animal.traits.species)
  film.spark(at, color, strength)

  // A hurrying animal leaves a streak, so the player sees the same stream that the rivals do.
  velocity = animal.motion.velocity
  if velocity.dot(velocity) > hurrying_speed * hurrying_speed {
    back = (velocity * -0.06).capped(1.4)
    for step in 1..=4 {
      film.spark(at + back * F64(step), color, strength * 0.1 * F64(5 - step))
    }
  }
}
