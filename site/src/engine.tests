fn holding_for(ms: Size) -> Engine {
  var engine = Engine(1, :twilight)
  engine.start()
  engine.advance(Orders { grip: :held }, Filter.around(:shrimp), ms)
  engine
}

test "letting go gulps what the last frame showed, however long the next frame is" {
  ms = each(0, 16, 251)
  var engine = holding_for(300)
  drawn = engine.scene().player().open_mouth() else panic("the mouth isn't open")
  inside = engine.appraise(drawn)
  engine.advance(Orders { target: Vector(500.0, 0.0) }, Filter.around(:jelly), ms)

  scene = engine.scene()
  expect drawn.radius == 45 and inside.animal_count() > 0
  expect scene.gulps.map(gulp => (gulp.mouth, gulp.haul)) == [(drawn, inside)]
  expect scene.played_ms == 300 + ms
  expect engine.census(Filter {}).shown() == 100_000 - inside.animal_count()
}

test "a cancel counts even in a frame that takes no time" {
  var engine = holding_for(250)
  engine.advance(Orders { grip: :canceled }, Filter {}, 0)
  engine.advance(Orders {}, Filter {}, 16)
  expect engine.scene().gulps.is_empty()
}

test "the bell's gulp has the outline that was last drawn, even at four frames a second" {
  set_time_limit(120s)
  var engine = Engine(1, :twilight)
  engine.start()
  engine.advance(Orders {}, Filter {}, 59_250)
  engine.advance(Orders { grip: :held }, Filter {}, 500)
  drawn = engine.scene().player().open_mouth() else panic("the mouth isn't open")
  engine.advance(Orders { grip: :held }, Filter {}, 250)
  expect engine.scene().players_meal()?.mouth == drawn
}

test "no animal is tagged through a full pouch" {
  var engine = holding_for(300)
  engine.advance(Orders {}, Filter.around(:shrimp), 2000)
  expect engine.nearest(Filter.around(:shrimp), engine.scene().player().position, 44.0) is none
}

test "whatever is tagged is on the film, at each stage of a gulp" {
  filter = each(Filter.around(:shrimp), Filter {})
  var engine = holding_for(500)
  engine.advance(Orders {}, Filter.around(:shrimp), each(0, 1000, 2750, 3250, 4250))

  // One pixel is one unit of the sea.
  camera = Camera { frame: Vector(1440.0, 1080.0) }
  pixels = engine.pixels(filter, camera)
  for x in -100..=100 by 5 {
    tagged = engine.nearest(filter, Vector(F64(x), 40.0), 200.0) else panic("none is tagged")
    at = camera.to_screen(tagged.animal.motion.position)
    first = (at.y.to_int_clamped() * 1440 + at.x.to_int_clamped()) * 4
    expect pixels[first..first + 3] != [0, 0, 0]
  }
}

test "a look of five seconds draws a charge in the Abyss alone" {
  depth = each(Depth.all)
  var engine = Engine(1, depth)
  engine.start()
  engine.advance(Orders {}, Filter.around(:shrimp), 5000)
  expect engine.scene().chargers().is_empty() == (depth is not :abyss)
}
