import ./samples { hurrying_to, shrimp }

fn idling(x: F64, y: F64, speed: F64, count: Size) -> List<Motion> {
  List.filled(count, Motion { position: Vector(x, y), velocity: Vector(speed, 0.0) })
}

test "a stream points at the place that it's hurrying to" {
  focus = Vector(200.0, -100.0)

  // They're all on one side, so their middle is nowhere near the focus.
  hurrying = hurrying_to(focus, 15, radians_apart: 2.0 / 15.0)
  stream = find_stream(hurrying + idling(0.0, 0.0, 5.0, 985)) else panic("no stream")
  expect stream.focus.distance_to(focus) < 0.001
  expect stream.clarity.is_near(0.5, 0.001) and not stream.has_gathered
}

test "there's no stream in a calm sea or an empty one" {
  expect find_stream(idling(0.0, 0.0, 5.0, each(0, 100))) is none
}

test "the liveliest patch is one that darts, and not just one that's crowded" {
  seen = idling(50.0, 50.0, 1.0, 90) + idling(-320.0, 130.0, 5.0, 10)
  expect liveliest_patch(seen, Vector {}) == Vector(-315.0, 135.0)
}

test "rivals watch an even spread of the animals, apart from the eaten" {
  var animals = List.filled_by(7500, id => Animal {
    traits: shrimp,
    motion: Motion { position: Vector(F64(id), 0.0) },
  })

  animals[3].fate = :eaten(0)
  places = sightings(animals).map(motion => motion.position.x)
  expect places.size == 2499 and places[..3] == [0.0, 6.0, 9.0] and places.last() == 7497.0
}

// The animals are all over the sea and dart every way, and each is also drawn toward `focus`.
fn drifting_to(focus: Vector, speed: F64) -> List<Motion> {
  List.filled_by(2500, i => {
    position = Vector(F64(i % 50) * 28.0 - 686.0, F64(i / 50) * 21.0 - 514.5)
    Motion {
      position,
      velocity: Vector.at_angle(F64(i) * 2.4) * 4.0 + (focus - position).unit() * speed,
    }
  })
}

test "a drift shows where it's going, though no animal hurries" {
  focus = each(Vector(0.0, 40.0), Vector(-430.0, 250.0), Vector(600.0, -400.0))
  stream = find_stream(drifting_to(focus, 0.8)) else panic("no stream")
  expect stream.focus.distance_to(focus) < 40.0
}

test "the pull of a lamp that's wide open is no stream" {
  expect find_stream(drifting_to(Vector(0.0, 40.0), 0.4)) is none
}

test "rivals look closer for animals that dash, until they have 16" {
  (watched, unwatched, seen) = each((0, 0, 0), (0, 3, 3), (0, 90, 16), (20, 90, 20))
  var animals =
    List.filled(100_000, Animal { traits: shrimp, motion: Motion { position: Vector {} } })
  for i in 0..watched { animals[i * 40].motion.velocity = Vector(20.0, 0.0) }
  for i in 0..unwatched { animals[i * 40 + 10].motion.velocity = Vector(20.0, 0.0) }
  expect sightings(animals).count(motion => motion.velocity.x > 0.0) == seen
}
