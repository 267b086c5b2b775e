import ./rules/eel { Orders }
import ./rules/filter { Filter }

test "the scene freezes only once the bell's gulp has been swallowed" {
  var contest = Contest(Sea([]))
  contest.start()
  for _ in 0..600 + 36 { contest.advance(Orders { grip: :held }, Filter {}, 100) }
  swallowing = Scene.of(contest)
  expect swallowing.seconds_left() == 0 and swallowing.players_meal()?.eater == :you
  expect not swallowing.is_frozen()

  contest.advance(Orders { grip: :held }, Filter {}, 100)
  expect Scene.of(contest).is_frozen()
}
