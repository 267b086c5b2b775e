// Picks out one animal, for the player to take a close look at.
import ./animal { Animal }
import ./filter { Filter }
import ./mouth { Mouth }
import ./vector { Vector }

pub data Specimen { id: Size, animal: Animal }

// The nearest animal to `point` that's swimming, shown and not behind one of the full `pouches`,
// if there's one within `reach`.
pub fn nearest(
  animals: [Animal],
  filter: Filter,
  pouches: [Mouth],
  point: Vector,
  reach: F64,
) -> Specimen? {
  var found: Specimen? = none, closest = reach * reach
  for id, animal in animals {
    offset = animal.motion.position - point
    if offset.dot(offset) < closest and animal.is_swimming() and filter.shows(animal.traits) {
      if pouches.any(pouch => pouch.covers(animal.motion.position)) { continue }
      (found, closest) = (Specimen { id, animal }, offset.dot(offset))
    }
  }

  found
}
