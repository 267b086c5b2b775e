import ./animal { Fate, Motion, Traits }
import ./samples { Across, Down, salp, shrimp }

fn ring(
  traits: Traits,
  center: Vector,
  radius: F64,
  count: Size,
  fate: Fate = :swimming,
) -> List<Animal> {
  List.filled_by(count, i => Animal {
    traits,
    motion: Motion { position: center + Vector.at_angle(F64(i)) * radius },
    fate,
  })
}

test "the best mouthful just fits a clean crowd, and passes over a dirty one and an eaten one" {
  (clean, dirty) = (Vector(333.0, -217.0), Vector(-300.0, 100.0))
  best = best_mouthful(
    ring(shrimp, clean, 45.0, 300)
      + ring(shrimp, dirty, 45.0, 400)
      + ring(salp, dirty, 45.0, 500)
      + ring(shrimp, Vector {}, 10.0, 900, fate: :eaten(0))
  )
  expect (best.haul.food, best.haul.junk) == (3300, 0)
  expect best.mouth.radius <= 52 and best.mouth.center.distance_to(clean) < 7.0
}

test "in an empty sea the best mouthful is the smallest sip of water" {
  expect best_mouthful([]).haul == Haul { water: 100 }
}

test "a crowd in the sea's corner beats a smaller one in its middle" {
  best = best_mouthful(ring(shrimp, corner, 45.0, 400) + ring(shrimp, Vector {}, 45.0, 200))
  expect best.haul.food == 4400
}

type Crowd { x: Across, y: Down, radius: Radius }

fn Crowd.mouth(self) -> Mouth { Mouth { center: Vector(F64(@x), F64(@y)), radius: @radius } }

// An even disc of shrimp, which is worth nearly three times its seawater.
fn Crowd.animals(self) -> List<Animal> {
  count = @radius * @radius / 16
  List.filled_by(count, i => {
    offset = Vector.at_angle(F64(i) * 2.4) * F64(@radius) * (F64(i) / F64(count)).sqrt()
    Animal { traits: shrimp, motion: Motion { position: @mouth().center + offset } }
  })
}

test "the search gets about nine tenths of the better of two crowds, wherever an eel left them" (
  one: Crowd,
  other: Crowd,
) {
  animals = one.animals() + other.animals()
  found = best_mouthful(animals)
  expect found.mouth.center == within_sea(found.mouth.center)

  // The grid is too coarse to part two tiny crowds that nearly touch, which costs a few points.
  for crowd in [one, other] {
    expect (found.haul.score() + 100) * 10 >= crowd.mouth().appraise(animals).score() * 9
  }
}
