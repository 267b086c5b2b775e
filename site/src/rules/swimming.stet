// How one animal moves, when it's left alone and when it's lured.
import ./animal { Animal, Motion }
import ./filter { Filter }
import ./quirks { direction, quirks_of }
import ./vector { Vector }

// No animal swims this fast unless it's lured.
pub const hurrying_speed = 9.0

// Lured animals close in until they're within this distance of the lamp, and then circle it.
pub const crowd_radius = 110.0

const top_lured_speed = 62.0

// `pull` is the lamp's strength, from 0 to 1.
pub data Lamp { position: Vector, filter: Filter, pull: F64 }

// One step of the sea's clock. Both times are in seconds.
pub data Step { clock: F64, length: F64 }

// The lamp's light is shared among all that it shows, so a narrow filter pulls harder than a wide
// one. Even a filter that's wide open pulls a little.
pub fn pull_of(shown: Int, swimming: Int) -> F64 {
  share = F64(shown) / F64(max(swimming, 1))
  0.01 + 0.99 * (1.0 - share).powi(3)
}

pub inline fn next_motion(id: Int, animal: Animal, lamp: Lamp, step: Step) -> Motion {
  Motion { position, velocity } = animal.motion
  var wanted = idle_velocity(id, animal.traits.species.pace, step.clock)
  if lamp.filter.shows(animal.traits) { wanted += lured_velocity(id, position, lamp) }

  eased = velocity.toward(wanted, min(step.length * 6.0, 1.0))
  Motion { position: position + eased * step.length, velocity: eased }
}

// The lamp has no effect at all on an animal that its filter hides.
pub proof fn hidden_animals_ignore_the_lamp(
  id: Int,
  animal: Animal,
  one: Lamp,
  other: Lamp,
  step: Step,
) {
  require not one.filter.shows(animal.traits) and not other.filter.shows(animal.traits)

  claim identical(next_motion(id, animal, one, step), next_motion(id, animal, other, step))
}

// An animal that's left alone darts round a small circle, so its shoal shimmers but keeps its
// shape.
inline fn idle_velocity(id: Int, pace: F64, clock: F64) -> Vector {
  (phase, temper) = quirks_of(id)
  turns_per_second = (temper - 0.5) * 0.2 + (if temper < 0.5 { -0.2 } else { 0.2 })
  dart = 1.0 + 0.45 * direction(temper * 40.0 + clock * 1.3).x
  direction(phase + clock * turns_per_second) * (pace * dart)
}

// Each animal keeps its own distance from the lamp, so a crowd is a whirling disc and not a point.
inline fn lured_velocity(id: Int, position: Vector, lamp: Lamp) -> Vector {
  (eagerness, shyness) = quirks_of(id)
  offset = lamp.position - position
  distance = offset.length() + 0.001
  nearest = crowd_radius * (0.2 + 0.75 * shyness)

  approach = ((distance - nearest) / 30.0).clamp(0.0, 1.0)
  whirl = max(0.8 - distance / 300.0, 0.0)
  speed = top_lured_speed * lamp.pull * (0.7 + 0.6 * eagerness)
  fading = 1.0 + distance / 350.0
  (offset * approach + offset.quarter_turn() * whirl) * (speed / (fading * distance))
}
