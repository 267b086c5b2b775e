import ../rules/animal { Animal, Motion }
import ../rules/contest { Contest }
import ../rules/eel { Orders }
import ../rules/filter { Filter }
import ../rules/hindsight
import ../rules/mouth { Mouth, Radius }
import ../rules/samples { Across, Down, gulp_by, salp }
import ../rules/sea { Sea }
import ../rules/shoals
import ../rules/standings

test "an animal's tag has its number, its worth and its traits" {
  last = Specimen {
    id: 99_999,
    animal: Animal { traits: salp, motion: Motion { position: Vector {} } },
  }

  expect describe(last) == ("salp no. 100,000: −4", "size 24 · glow 10 · richness 5")
}

const phone = Camera { frame: Vector(280.0, 210.0) }

test "a name isn't drawn under the legend of the player's chart" {
  (gulp, eel) = (gulp_by(:you, radius: 100), Eel(Vector(0.0, -400.0), 0.0, 100.0))
  expect place_of_name(phone.framing(gulp.mouth), eel, none) == Vector(140.0, 38.0)
  expect place_of_name(phone.framing(gulp.mouth), eel, gulp) is none
}

test "every name is whole, and clear of the chart and its legend" (
  x: Across,
  y: Down,
  radius: Radius,
) {
  (gulp, eel) = (gulp_by(:you, radius: radius), Eel(Vector(F64(x), F64(y)), 0.0, 100.0))
  (camera, shown) = each<(Camera, Gulp?)>((phone, none), (phone.framing(gulp.mouth), gulp))
  at = place_of_name(camera, eel, shown) else {
    expect shown is not none
    return
  }

  for corner in [Vector(1.0, 1.0), Vector(1.0, -1.0), Vector(-1.0, 1.0), Vector(-1.0, -1.0)] {
    pixel = at + Vector(corner.x * name_reach.x, corner.y * name_reach.y)
    expect camera.shows(pixel)

    // On this canvas the legend is the top 42 pixels.
    expect shown is none or (pixel.y > 42.0 and not gulp.mouth.covers(camera.to_sea(pixel)))
  }
}

fn entrants_at(places: [(Across, Down)]) -> List<Entrant> {
  List.filled_by(places.size, seat => Entrant {
    who: Contestant.all[seat],
    eel: Eel(Vector(F64(places[seat].0), F64(places[seat].1)), 0.0, 100.0),
  })
}

// A name is 52 pixels by 18.
fn are_apart(places: [Vector]) -> Bool {
  places.all(one => {
    places.count(other => (one.x - other.x).abs() < 51.99 and (one.y - other.y).abs() < 17.99) == 1
  })
}

fn are_all_shown_apart(camera: Camera, entrants: [Entrant]) -> Bool {
  names = place_names(camera, entrants, none).filter_map(name => name)
  names.size == 4
    and are_apart(names.map(name => name.at))
    and names.all(name => camera.shows(name.bounds().0) and camera.shows(name.bounds().1))
}

test "Show me in sea 42 leaves no name on another, as You was on Snap" {
  set_time_limit(120s)
  var contest = Contest(Sea(shoals.stock(42, 100_000)))
  for _ in 0..10 { contest.advance(Orders {}, Filter {}, 100) }
  contest.start()
  while contest.phase is :playing {
    is_holding = 7500 <= contest.played_ms < 8600
    filter = if contest.played_ms < 500 { Filter {} } else { Filter.around(:shrimp) }
    contest.advance(Orders { grip: if is_holding { :held } else { :released } }, filter, 100)
  }

  for _ in 0..40 { contest.advance(Orders {}, Filter {}, 100) }
  expect standings.total_of(contest.sea.gulps, :you) == 42_517
  best = hindsight.best_mouthful(contest.sea.animals).mouth
  cameras = [(280.0, 234.0), (272.0, 276.0), (350.0, 380.0), (936.0, 738.0), (1576.0, 1018.0)].map(
    ((width, height)) => Camera { frame: Vector(width, height) }.framing(best)
  )
  expect cameras.any(camera => {
    not are_apart(contest.entrants.filter_map(entrant => place_of_name(camera, entrant.eel, none)))
  })

  expect cameras.all(camera => are_all_shown_apart(camera, contest.entrants))
}

type Width = Int where 270 <= it <= 2000
type Height = Int where 200 <= it <= 2000

test "all four names show, whole and apart, wherever the eels and the camera are" (
  places: [(Across, Down); 4],
  looked_at: (Across, Down),
  radius: Radius,
  width: Width,
  height: Height,
) {
  mouth = Mouth { center: Vector(F64(looked_at.0), F64(looked_at.1)), radius }
  entrants = entrants_at(each(places, [places[0]; 4]))
  for screen in [
    Camera { frame: Vector(270.0, 200.0) },
    Camera { frame: Vector(F64(width), F64(height)) },
  ] {
    expect are_all_shown_apart(screen, entrants)
    expect are_all_shown_apart(screen.framing(mouth), entrants)
  }
}

test "a name that has room stays put, and one that steps aside keeps off the chart" (
  place: (Across, Down),
  radius: Radius,
) {
  (gulp, entrants) = (gulp_by(:you, radius: radius), entrants_at([place; 4]))
  camera = phone.framing(gulp.mouth)
  names = place_names(camera, entrants, gulp)
  expect names[0]?.at == place_of_name(camera, entrants[0].eel, gulp)

  places = names.filter_map(name => name?.at)
  expect are_apart(places)
  expect places.all(at => not catch_chart.overlaps(camera, gulp, at, name_reach))
}
