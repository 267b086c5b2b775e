import test_tabs { TestColor, wait }
import ../playing { canvas, start_contest }

test "the rain stays spread across the canvas all minute" {
  (nearness, depth, frame) = (each(1..=3), each(Depth.all), Vector(936.0, 738.0))
  for seconds in 0..=90 {
    heads = heads_of(nearness, depth, frame, F64(seconds))
    for third in [0.0, 1.0, 2.0] {
      expect heads.count(head => (head.x / 312.0).floor() == third) * 6 >= heads.size
    }
  }
}

// Two rows of pixels that have no eel on them, in a sea with nothing lit.
fn dark_water(depth: Depth) -> List<TestColor> {
  tab = start_contest(address: "/?sea=1&depth={depth.number}")
  tab.type("Least size", "99")
  tab.type("Most glow", "0")
  wait(250ms)
  var seen = List<TestColor>()
  for y in [60.0, 700.0] {
    for x in 0..900 { seen.push(tab.color_at(canvas, F64(x), y)) }
  }

  seen
}

test "each depth has water of its own color, and heavier rain than the one above" with test_tabs {
  set_time_limit(240s)
  var waters = List<TestColor>(), streaks = List<Int>()
  for depth in Depth.all {
    seen = dark_water(depth)
    water = seen.min_by(color => color.r + color.g + color.b) else panic("there are pixels")
    for other in waters {
      expect (water.r - other.r).abs() + (water.g - other.g).abs() + (water.b - other.b).abs() > 25
    }

    waters.push(water)
    streaks.push(seen.count(color => color.b > water.b + 40))
  }

  expect 20 <= streaks[0] < streaks[1] < streaks[2]
}
