import ./samples { hurrying_to }

const dinner = Vector(300.0, 100.0)

const situation = Situation {
  eel: Eel(Vector {}, 0.0, 100.0),
  gulps_taken: 0,
  can_gulp: true,
  played_ms: 0,
  seconds: 0.25,
}

fn fresh_rival() -> Rival {
  Rival { temper: Temper { home: Vector {}, patience: 8.0, bite: 100, hunger_ms: 20_000 } }
}

fn watch(edit rival: Rival, sightings: [Motion], seconds: Int) -> Orders {
  var orders = Orders {}
  for _ in 0..seconds * 4 { orders = rival.decide(situation, sightings) }
  orders
}

test "a short search makes a rival suspicious, and a long one makes it charge" {
  var rival = fresh_rival()
  _ = watch(edit rival, hurrying_to(dinner, 20), 4)
  expect rival.suspicion == 0.5 and not rival.is_charging

  target = watch(edit rival, hurrying_to(dinner, 20), 4).target else panic("it has no target")
  expect rival.is_charging and target.distance_to(dinner) < 0.001
}

test "a rival calls off its charge if the stream stops or moves away" {
  var rival = fresh_rival()
  _ = watch(edit rival, hurrying_to(dinner, 20), 8)
  _ = watch(edit rival, each(List<Motion>(), hurrying_to(Vector(-400.0, 0.0), 20)), 2)
  expect rival.suspicion < 0.7 and not rival.is_charging
}

test "a rival gulps a lively patch only once it's hungry" {
  (played_ms, grip) = each((19_999, eel.Grip.released), (20_000, eel.Grip.held))
  patch = Vector(45.0, 45.0)
  on_patch = Situation { ..situation, eel: Eel(patch, 0.0, 100.0), played_ms }
  var rival = fresh_rival()
  expect rival.decide(on_patch, [Motion { position: patch, velocity: Vector(5.0, 0.0) }]).grip
    == grip
}
