import ./species { Species }

test "whatever is shown is drawn toward the lamp, from anywhere and however wide the filter" (
  id: Int,
  x: i16,
  y: i16,
  shown: u16,
  hidden: u16,
) {
  pull = pull_of(shown, Int(shown) + hidden)
  lamp = Lamp { position: Vector(30.0, -20.0), filter: Filter {}, pull }
  position = Vector(F64(x), F64(y))
  closing_speed = lured_velocity(id, position, lamp).dot((lamp.position - position).unit())
  if position.distance_to(lamp.position) > crowd_radius {
    expect closing_speed > 0.0
  } else {
    expect closing_speed > -1e-9
  }
}

test "showing more never pulls harder" (fewer: u16, extra: u16, hidden: u16) {
  more = Int(fewer) + extra
  expect pull_of(fewer, more + hidden) >= pull_of(more, more + hidden)
}

test "an animal that's left alone never hurries" (id: Int, kind: Species, tenths: u16) {
  expect idle_velocity(id, kind.pace, F64(tenths) / 10.0).length() < hurrying_speed
}
