const whole_sea = Camera { frame: Vector(720.0, 800.0) }

test "at a zoom of 1 the sea just fits" {
  expect whole_sea.to_screen(corner) == Vector(720.0, 670.0)
  expect whole_sea.to_sea(Vector(0.0, 130.0)) == -corner
}

test "what's under a gesture stays under it" {
  before = whole_sea.aimed_at(Vector(50.0, 0.0), 4.0)
  after = before.moved(Vector(110.0, 180.0), Vector(10.0, -20.0), 2.0)
  expect after.zoom == 8.0
  expect after.to_sea(Vector(110.0, 180.0)) == before.to_sea(Vector(100.0, 200.0))
}

test "the sea can't be lost, and zooming all the way out centers it" (moves: List<(i16, i16, u8)>) {
  var camera = whole_sea
  for (x, y, tenths) in moves {
    camera = camera.moved(Vector(9.0, 9.0), Vector(F64(x), F64(y)), F64(tenths) / 10.0)
    expect 1.0 <= camera.zoom <= closest_zoom
    expect camera.center.x.abs() <= corner.x and camera.center.y.abs() <= corner.y
  }

  expect camera.moved(Vector {}, Vector {}, 0.0) == whole_sea
}

test "a glide comes to rest exactly at its goal" {
  var camera = whole_sea.aimed_at(Vector(300.0, 0.0), 20.0)
  for _ in 0..120 { camera = camera.toward(whole_sea, 0.1) }
  expect camera == whole_sea
}
