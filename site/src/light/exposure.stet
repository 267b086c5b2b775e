// Draws every animal that can be seen onto a film.
import ../camera { Camera }
import ../colors
import ../rules/animal { Animal, Motion }
import ../rules/contest { Contest }
import ../rules/filter { Filter }
import ../rules/mouth { Mouth }
import ../rules/quirks { direction, quirks_of }
import ../rules/swimming { hurrying_speed }
import ../rules/vector { Vector }
import ./bodies { bodies, length_of, points_per_body }
import ./film { Film }
import ./swallowing { Swallow }

// An animal that's fewer pixels long than this has no room for a shape.
const shortest_body = 7.0

// What's the same for every animal in one picture. `origin` is the pixel that the sea's origin is
// at.
type Shot { origin: Vector, scale: F64, clock: F64, gain: F64 }

// The film has as many pixels as the camera's frame.
pub fn expose(contest: Contest, filter: Filter, camera: Camera) -> Film {
  var film = Film(side(camera.frame.x), side(camera.frame.y))
  shot = Shot {
    origin: camera.to_screen(Vector {}),
    scale: camera.scale(),
    clock: F64(contest.sea_ms) / 1000.0,

    // In a small picture more animals share each pixel, so each has to be dimmer.
    gain: (camera.scale() * 1.8).clamp(0.4, 1.25),
  }

  swallows = List.filled_by(contest.sea.gulps.size, number => Swallow.of(contest, number))
  pouches = full_pouches(contest)
  for id, animal in contest.sea.animals {
    match animal.fate {
      :swimming => {
        if filter.shows(animal.traits) and not is_behind(pouches, animal) {
          draw_animal(edit film, shot, id, animal, 1.0)
        }
      }
      :eaten(gulp) => draw_eaten(edit film, shot, pouches, id, animal, swallows[gulp])
    }
  }

  film
}

fn side(pixels: F64) -> u16 { u16(pixels.to_int_clamped(1, 0xffff)) }

pub data Pouch { gulp: Size, mouth: Mouth }

// These are in order from front to back, so the player's is first.
pub fn full_pouches(contest: Contest) -> List<Pouch> {
  contest.entrants.filter_map(entrant => {
    :digesting(meal) = entrant.eel.jaw else return none
    if meal.deflation() > 0.0 { return none }
    Pouch { gulp: meal.gulp, mouth: contest.sea.gulps[meal.gulp].mouth }
  })
}

// A full pouch hides all but its own catch, since anything else would muddle its chart.
inline fn is_behind(pouches: [Pouch], animal: Animal) -> Bool {
  front = pouches.first_where(pouch => pouch.mouth.covers(animal.motion.position)) else return false
  animal.fate != :eaten(front.gulp)
}

// A belly is packed so tightly that its animals are dimmed, or it would be a blank white.
fn draw_eaten(
  edit film: Film,
  shot: Shot,
  pouches: [Pouch],
  id: Int,
  animal: Animal,
  swallow: Swallow,
) {
  motion = Motion { position: swallow.place(id, animal), velocity: animal.motion.velocity.unit() }
  moved = Animal { ..animal, motion }
  if not is_behind(pouches, moved) {
    draw_animal(edit film, shot, id, moved, 0.9 - 0.75 * swallow.depth())
  }
}

inline fn draw_animal(edit film: Film, shot: Shot, id: Int, animal: Animal, brightness: F64) {
  at = shot.origin + animal.motion.position * shot.scale
  length = length_of(animal.traits) * shot.scale
  if not film.is_near(at, length) { return }

  (phase, temper) = quirks_of(id)
  beat = direction(phase + shot.clock * (0.5 + temper)).x
  strength = brightness * shot.gain * (1.0 + 0.4 * beat) * (0.5 + F64(animal.traits.glow) * 0.004)
  if length < shortest_body {
    draw_speck(edit film, animal, at, length, strength)
  } else {
    draw_body(edit film, animal, Pose { at, length, twitch: beat * beat * beat }, strength)
  }
}

// From afar an animal is a dot or a dash. One that's hurrying leaves a streak, so the player sees
// the same stream that the rivals do.
inline fn draw_speck(edit film: Film, animal: Animal, at: Vector, length: F64, strength: F64) {
  color = colors.of_species(animal.traits.species)
  film.spark(at, color, strength)

  velocity = animal.motion.velocity
  is_hurrying = velocity.dot(velocity) > hurrying_speed * hurrying_speed
  if length < 2.0 and not is_hurrying { return }

  back = -velocity.unit()
  pixels = length + (if is_hurrying { min(velocity.length() * 0.25, 5.0) } else { 0.0 })
  for step in 1..pixels.to_int_clamped(0, 20) {
    fading = if F64(step) < length { 1.0 } else { 0.6 * (1.0 - F64(step) / pixels) }
    film.spark(at + back * F64(step), color, strength * fading)
  }
}

// `length` is in pixels, and `twitch`, from -1 to 1, is how far the tail is flicked.
type Pose { at: Vector, length: F64, twitch: F64 }

// A small body gets only a few of its points, so a crowd stays quick and doesn't burn out to white.
fn draw_body(edit film: Film, animal: Animal, pose: Pose, strength: F64) {
  body = bodies[Int(animal.traits.species)]
  color = colors.of_species(animal.traits.species)
  forward = animal.motion.velocity.unit() * pose.length
  down = forward.quarter_turn()
  points_per_pixel = min(0.8 + pose.length / 7.0, body.ink * 1.4)
  count = (pose.length * points_per_pixel).to_int_clamped(1, points_per_body)
  stride = points_per_body * 256 / count
  for i in 0..count {
    point = body.points[(i * stride) >> 8]
    behind = min(point.x - 0.1, 0.0)
    flick = behind * behind * pose.twitch * 0.5
    film.shine(pose.at + forward * point.x + down * (point.y + flick), color, strength)
  }
}
