import ./animal { Fate, Motion, Traits }
import ./samples { salp, shrimp }

fn ring(
  traits: Traits,
  center: Vector,
  radius: F64,
  count: Size,
  fate: Fate = :swimming,
) -> List<Animal> {
  List.filled_by(count, i => Animal {
    traits,
    motion: Motion { position: center + Vector.at_angle(F64(i)) * radius },
    fate,
  })
}

test "the best mouthful just fits a clean crowd, and passes over a dirty one and an eaten one" {
  (clean, dirty) = (Vector(333.0, -217.0), Vector(-300.0, 100.0))
  best = best_mouthful(
    ring(shrimp, clean, 45.0, 300)
      + ring(shrimp, dirty, 45.0, 400)
      + ring(salp, dirty, 45.0, 500)
      + ring(shrimp, Vector {}, 10.0, 900, fate: :eaten(0))
  )
  expect (best.haul.food, best.haul.junk) == (3300, 0)
  expect best.mouth.radius <= 52 and best.mouth.center.distance_to(clean) < 7.0
}

test "in an empty sea the best mouthful is the smallest sip of water" {
  expect best_mouthful([]).haul == Haul { water: 100 }
}

test "a crowd in the sea's corner beats a smaller one in its middle" {
  best = best_mouthful(ring(shrimp, corner, 45.0, 400) + ring(shrimp, Vector {}, 45.0, 200))
  expect best.haul.food == 4400
}
