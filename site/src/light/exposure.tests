import ../rules/eel { Orders }
import ../rules/samples { placed, salp, shrimp }
import ../rules/sea { Sea }

// One pixel is ten units of the sea, and the player's eel starts at (72, 58).
const view = Camera { frame: Vector(144.0, 108.0) }

fn lit_pixels(contest: Contest, filter: Filter) -> List<(Int, Int)> {
  var lit = List<(Int, Int)>()
  bytes = expose(contest, filter, view).bytes
  for pixel in 0..144 * 108 {
    if bytes[pixel * 4..pixel * 4 + 3] != [0, 0, 0] { lit.push((pixel % 144, pixel / 144)) }
  }

  lit
}

test "each animal that the filter shows is one dot, where it's swimming" {
  contest = Contest(Sea([placed(shrimp, 105.0, -205.0), placed(salp, -305.0, 5.0)]))
  expect lit_pixels(contest, Filter {}) == [(82, 33), (41, 54)]
  expect lit_pixels(contest, Filter.around(:shrimp)) == [(82, 33)]
}

test "an eaten animal is still a dot, in the mouth and then in the belly, whatever the filter" {
  filter = Filter.around(:shrimp)
  var contest = Contest(Sea([placed(salp, 55.0, 45.0)]))
  contest.start()
  for _ in 0..10 { contest.advance(Orders { grip: :held }, filter, 100) }
  expect lit_pixels(contest, filter).is_empty()

  where_it_swam = lit_pixels(contest, Filter {})
  contest.advance(Orders {}, filter, 100)
  expect where_it_swam.size == 1 and lit_pixels(contest, filter) == where_it_swam

  for _ in 0..40 { contest.advance(Orders {}, filter, 100) }
  [(x, y)] = lit_pixels(contest, filter) else panic("there isn't just one dot")
  expect 63 <= x <= 70 and 58 <= y <= 62
}
