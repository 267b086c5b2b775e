import math { tau }
import ./samples { placed, salp, shrimp }

const mouth_at_origin = Mouth { center: Vector {}, radius: 50 }

test "a gulp takes what's inside its outline or on it, and nothing else" {
  var sea = Sea([
    placed(shrimp, 0.0, 0.0),
    placed(shrimp, 30.0, -40.0),
    placed(salp, -49.0, 0.0),
    placed(shrimp, 30.0, 40.1),
    placed(salp, 45.0, 45.0),
  ])
  sea.gulp(:you, mouth_at_origin)
  expect sea.animals.map(animal => animal.is_swimming()) == [false, false, false, true, true]

  haul = sea.gulps[0].haul
  expect (haul.food, haul.junk, haul.water) == (22, 4, 625)
  expect haul.score() == -607
  expect (haul.count_of(:shrimp), haul.count_of(:salp), haul.animal_count()) == (2, 1, 3)
}

test "a second gulp in the same place gets only seawater" {
  var sea = Sea([placed(shrimp, 0.0, 0.0)])
  sea.gulp(:morag, mouth_at_origin)
  sea.gulp(:you, mouth_at_origin)
  expect sea.animals[0].fate == :eaten(0)
  expect sea.gulps[1].haul == Haul { water: 625 }
}

test "overlapping gulps each count just the animals that they took" {
  var sea = Sea([
    placed(shrimp, -40.0, 0.0),
    placed(salp, 20.0, 0.0),
    placed(salp, 60.0, 0.0),
    placed(salp, 70.0, 0.0),
    placed(shrimp, 200.0, 0.0),
  ])
  sea.gulp(:morag, mouth_at_origin)
  sea.gulp(:you, Mouth { center: Vector(40.0, 0.0), radius: 50 })
  expect sea.gulps.map(gulp => gulp.haul.counts)
    == [[0, 0, 1, 0, 0, 1, 0, 0], [0, 0, 0, 0, 0, 2, 0, 0]]
}

test "the outline is a circle" (x: i8, y: i8, center_x: i8, center_y: i8, radius: mouth.Radius) {
  outline = Mouth { center: Vector(F64(center_x), F64(center_y)), radius }
  (across, down) = (Int(x) - center_x, Int(y) - center_y)
  expect outline.covers(Vector(F64(x), F64(y)))
    == (across * across + down * down <= radius * radius)
}

test "every size of outline is true to a hundredth of a unit, all the way round" {
  outline = Mouth { center: Vector(-700.0, 500.0), radius: each(20..=200) }
  for degrees in 0..360 {
    way = Vector.at_angle(F64(degrees) * tau / 360.0)
    expect outline.covers(outline.center + way * (F64(outline.radius) - 0.01))
    expect not outline.covers(outline.center + way * (F64(outline.radius) + 0.01))
  }
}

test "the lamp gathers what its filter shows, and leaves the rest and the eaten behind" {
  var sea =
    Sea([placed(shrimp, 400.0, 300.0), placed(salp, 400.0, 300.0), placed(shrimp, 0.0, 0.0)])
  sea.gulp(:you, mouth_at_origin)
  lamp = Lamp { position: Vector(400.0, 0.0), filter: Filter.around(:shrimp), pull: 1.0 }
  for tenth in 0..150 {
    sea.swim(lamp, Step { clock: F64(tenth) / 10.0, length: 0.1 })
  }

  distances = sea.animals.map(animal => animal.motion.position.distance_to(lamp.position))
  expect distances[0] < swimming.crowd_radius
  expect distances[1].is_near(300.0, 10.0)
  expect distances[2] == 400.0
}

test "the lamp's strength goes by its share of the animals that are still swimming" {
  var sea = Sea([placed(shrimp, 99.0, 0.0), placed(salp, 99.0, 0.0), placed(shrimp, 0.0, 0.0)])
  sea.gulp(:you, mouth_at_origin)
  expect sea.lamp(Vector {}, Filter.around(:shrimp)).pull.is_near(0.01 + 0.99 / 8.0, 1e-9)
}
