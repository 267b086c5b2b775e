import ./animal { Motion }
import ./samples { salp, shrimp }

test "an animal that's hidden, eaten or out of reach isn't picked out" {
  animals = [
    Animal { traits: salp, motion: Motion { position: Vector(1.0, 0.0) } },
    Animal { traits: shrimp, motion: Motion { position: Vector(2.0, 0.0) }, fate: :eaten(0) },
    Animal { traits: shrimp, motion: Motion { position: Vector(3.0, 0.0) } },
    Animal { traits: shrimp, motion: Motion { position: Vector(4.0, 0.0) } },
  ]
  expect nearest(animals, Filter.around(:shrimp), [], Vector {}, 9.0)?.id == 2
  expect nearest(animals, Filter.around(:shrimp), [], Vector {}, 2.9) is none
}
