import ./rules/contest { Contest }
import ./rules/filter { Filter }
import ./rules/sea { Sea }

test "each thing that happens is heard once, and in order" {
  var contest = Contest(Sea([])), heard = List<Cue>()
  contest.start()
  for tenth in 0..620 {
    before = Scene.of(contest)
    contest.advance(eel.Orders { grip: if tenth < 4 { :held } else { :released } }, Filter {}, 100)
    heard += between(before, Scene.of(contest))
  }

  gulp: List<Cue> = [:puff(36), :puff(53), :snap, :deflate]

  // Barrel gets hungry for the last time at 54 seconds, and so gulps during the countdown.
  countdown: List<Cue> = [:tick, :rival_snap, :tick, :tick, :tick, :tick, :bell]
  expect heard == gulp + List.filled(8, Cue.rival_snap) + countdown
}
