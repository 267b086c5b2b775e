import ../rules/animal { Animal, Motion }
import ../rules/mouth { Haul, Mouth, Radius }
import ../rules/samples { salp }

test "an animal's tag has its number, its worth and its traits" {
  last = Specimen {
    id: 99_999,
    animal: Animal { traits: salp, motion: Motion { position: Vector {} } },
  }

  expect describe(last) == ("salp no. 100,000: −4", "size 24 · glow 10 · richness 5")
}

const phone = Camera { frame: Vector(280.0, 210.0) }

fn gulp_of(radius: Radius) -> Gulp {
  Gulp { eater: :you, mouth: Mouth { center: Vector {}, radius }, haul: Haul { water: 1 } }
}

test "a name isn't drawn under the legend of the player's chart" {
  (gulp, eel) = (gulp_of(100), Eel(Vector(0.0, -400.0), 0.0, 100.0))
  expect place_of_name(phone.framing(gulp.mouth), eel, none) == Vector(140.0, 38.0)
  expect place_of_name(phone.framing(gulp.mouth), eel, gulp) is none
}

type Across = Int where -720 <= it <= 720
type Down = Int where -540 <= it <= 540

test "every name is whole, and clear of the chart and its legend" (
  x: Across,
  y: Down,
  radius: Radius,
) {
  (gulp, eel) = (gulp_of(radius), Eel(Vector(F64(x), F64(y)), 0.0, 100.0))
  (camera, shown) = each<(Camera, Gulp?)>((phone, none), (phone.framing(gulp.mouth), gulp))
  at = place_of_name(camera, eel, shown) else {
    expect shown is not none
    return
  }

  for corner in [Vector(1.0, 1.0), Vector(1.0, -1.0), Vector(-1.0, 1.0), Vector(-1.0, -1.0)] {
    pixel = at + Vector(corner.x * name_reach.x, corner.y * name_reach.y)
    expect camera.shows(pixel)

    // On this canvas the legend is the top 42 pixels.
    expect shown is none or (pixel.y > 42.0 and not gulp.mouth.covers(camera.to_sea(pixel)))
  }
}
