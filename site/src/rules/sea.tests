import ./samples { placed, salp, shrimp }
import ./vector { Vector }

const mouth_at_origin = Mouth { center: Vector {}, radius: 50 }

test "a gulp takes what's inside its outline or on it, and nothing else" {
  var sea = Sea([
    placed(shrimp, 0.0, 0.0),
    placed(shrimp, 30.0, -40.0),
    placed(salp, -49.0, 0.0),
    placed(shrimp, 30.0, 40.1),
    placed(salp, 45.0, 45.0),
  ])
  sea.gulp(:you, mouth_at_origin)
  expect sea.animals.map(animal => animal.is_swimming()) == [false, false, false, true, true]

  haul = sea.gulps[0].haul
  expect (haul.food, haul.junk, haul.water) == (22, 4, 625)
  expect haul.score() == -607
  expect (haul.count_of(:shrimp), haul.count_of(:salp), haul.animal_count()) == (2, 1, 3)
}

test "a second gulp in the same place gets only seawater" {
  var sea = Sea([placed(shrimp, 0.0, 0.0)])
  sea.gulp(:morag, mouth_at_origin)
  sea.gulp(:you, mouth_at_origin)
  expect sea.animals[0].fate == :eaten(0)
  expect sea.gulps[1].haul == Haul { water: 625 }
}

test "the outline is a circle" (x: i8, y: i8, center_x: i8, center_y: i8, radius: mouth.Radius) {
  outline = Mouth { center: Vector(F64(center_x), F64(center_y)), radius }
  (across, down) = (Int(x) - center_x, Int(y) - center_y)
  expect outline.covers(Vector(F64(x), F64(y)))
    == (across * across + down * down <= radius * radius)
}
