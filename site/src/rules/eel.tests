fn resting_eel() -> Eel { Eel(Vector(10.0, 20.0), 0.0, 200.0) }

test "holding inflates the mouth up to its limit, and releasing snaps it shut" {
  (held_ms, radius) = each((200, 36), (960, 100), (60_000, 200))
  var eel = resting_eel()
  expect eel.work_jaw(:held, held_ms) is none
  expect eel.work_jaw(:released, 16) == Mouth { center: Vector(10.0, 20.0), radius }
  expect eel.work_jaw(:released, 16) is none
}

test "a slip or a canceled hold closes the mouth on nothing" {
  (held_ms, grip) = each((199, Grip.released), (1000, Grip.canceled))
  var eel = resting_eel()
  _ = eel.work_jaw(:held, held_ms)
  expect eel.work_jaw(grip, 16) is none
  expect eel.jaw == :shut
}

test "a full eel can neither swim nor gulp until it has deflated" {
  var eel = Eel { ..resting_eel(), jaw: :digesting(Meal { gulp: 0, radius: 100 }) }
  eel.swim(Vector(500.0, 0.0), 0.1)
  expect eel.position == Vector(10.0, 20.0)
  _ = eel.work_jaw(:held, deflate_at_ms)
  expect eel.open_mouth() is none and eel.bulge() == 100.0
  _ = eel.work_jaw(:held, digest_ms - deflate_at_ms)
  expect eel.jaw == :shut
}

test "an eel swims to its target, but stops at the edge of the sea" {
  var eel = resting_eel()
  for _ in 0..100 { eel.swim(Vector(5000.0, -100.0), 0.1) }
  expect eel.position.distance_to(Vector(720.0, -100.0)) < 1.0
}

test "the body stays outside the mouth as that inflates" {
  var eel = resting_eel()
  _ = eel.work_jaw(:held, 960)
  eel.swim(none, 0.1)
  expect eel.spine.all(joint => joint.distance_to(eel.position) > 99.9)
}
