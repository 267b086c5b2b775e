import ../rules/eel { Orders }
import ../rules/samples { placed, salp, shrimp }
import ../rules/sea { Sea }

// One pixel is ten units of the sea, and the player's eel starts at (72, 58).
const view = Camera { frame: Vector(144.0, 108.0) }

fn lit_pixels(contest: Contest, filter: Filter) -> List<(Int, Int)> {
  var lit = List<(Int, Int)>()
  bytes = expose(contest, filter, view).bytes
  for pixel in 0..144 * 108 {
    if bytes[pixel * 4..pixel * 4 + 3] != [0, 0, 0] { lit.push((pixel % 144, pixel / 144)) }
  }

  lit
}

test "each animal that the filter shows is one dot, where it's swimming" {
  contest = Contest(Sea([placed(shrimp, 105.0, -205.0), placed(salp, -305.0, 5.0)]))
  expect lit_pixels(contest, Filter {}) == [(82, 33), (41, 54)]
  expect lit_pixels(contest, Filter.around(:shrimp)) == [(82, 33)]
}

test "an eaten animal is still a dot, in the mouth and then in the belly, whatever the filter" {
  filter = Filter.around(:shrimp)
  var contest = Contest(Sea([placed(salp, 55.0, 45.0)]))
  contest.start()
  for _ in 0..10 { contest.advance(Orders { grip: :held }, filter, 100) }
  expect lit_pixels(contest, filter).is_empty()

  where_it_swam = lit_pixels(contest, Filter {})
  contest.advance(Orders {}, filter, 100)
  expect where_it_swam.size == 1 and lit_pixels(contest, filter) == where_it_swam

  for _ in 0..40 { contest.advance(Orders {}, filter, 100) }
  [(x, y)] = lit_pixels(contest, filter) else panic("there isn't just one dot")
  expect 63 <= x <= 70 and 58 <= y <= 62
}

test "a rival's catch goes to that rival's belly" {
  var contest = Contest(Sea([placed(salp, -480.0, -300.0)]))  // That's Snap's home.
  contest.start()
  for _ in 0..250 { contest.advance(Orders {}, Filter.around(:shrimp), 100) }
  expect contest.sea.animals[0].fate == :eaten(0) and contest.sea.gulps[0].eater == :snap

  [(x, y)] = lit_pixels(contest, Filter {}) else panic("there isn't just one dot")
  belly = view.to_screen(contest.entrants[1].eel.spine[4])
  expect Vector(F64(x), F64(y)).distance_to(belly) < 5.0
}

test "a full pouch hides an animal that swims behind it, until it deflates" {
  // The salps are out of the picture, and make the filter a narrow one that pulls hard.
  filter = Filter.around(:shrimp)
  var contest =
    Contest(Sea([placed(shrimp, 115.0, 40.0)] + List.filled(9, placed(salp, 2000.0, 0.0))))
  contest.start()
  for _ in 0..10 {
    contest.advance(Orders { grip: :held }, Filter.around(:jelly), 100)
  }

  for _ in 0..29 { contest.advance(Orders {}, filter, 100) }
  expect contest.sea.animals[0].is_swimming() and lit_pixels(contest, filter).is_empty()

  contest.advance(Orders {}, filter, 100)
  expect not lit_pixels(contest, filter).is_empty()
}
