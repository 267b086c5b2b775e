import ./samples { placed, play_for, salp, shrimp, started_in }
import ./shoals
import ./species { Span }

fn started(take sea: Sea) -> Contest {
  var contest = Contest(sea)
  contest.start()
  contest
}

fn Contest.players_gulps(self) -> List<Gulp> { @sea.gulps.filter(gulp => gulp.eater is :you) }

test "a gulp takes what the filter hid" {
  var contest = started(Sea([placed(shrimp, 10.0, 40.0), placed(salp, -10.0, 40.0)]))
  play_for(edit contest, 1000, grip: :held, filter: Filter.around(:shrimp))
  play_for(edit contest, 100, filter: Filter.around(:shrimp))
  expect contest.players_gulps().map(gulp => (gulp.haul.food, gulp.haul.junk)) == [(11, 4)]
}

test "a fourth hold doesn't open the mouth" {
  var contest = started(Sea([]))
  for attempt in 1..=4 {
    play_for(edit contest, 500, grip: :held)
    expect (contest.entrants[0].eel.open_mouth() is none) == (attempt == 4)
    play_for(edit contest, 4000)
  }

  expect contest.players_gulps().size == 3
}

test "nothing counts before the start" {
  var contest = Contest(Sea([placed(shrimp, 0.0, 40.0)]))
  play_for(edit contest, 1000, grip: :held)
  play_for(edit contest, 100)
  expect contest.played_ms == 0 and contest.sea.gulps.is_empty()
}

test "the bell snaps an open mouth shut" {
  var contest = started(Sea([]))
  play_for(edit contest, 59_900, grip: :held)
  expect contest.phase is :playing and contest.players_gulps().is_empty()
  play_for(edit contest, 100, grip: :held)
  expect contest.phase is :over and contest.players_gulps().map(gulp => gulp.mouth.radius) == [200]
}

// The player and one rival have their mouths wide open over the only shrimp. That's past any
// rival's bite, so the rival lets go in the next step.
fn standoff(rival: Contestant, played_ms: Int) -> Contest {
  var contest = started(Sea([placed(shrimp, 0.0, 0.0)]))
  contest.played_ms = played_ms
  for who in [Contestant.you, rival] {
    contest.entrants[Int(who)].eel = Eel { ..Eel(Vector {}, 0.0, 100.0), jaw: :inflating(2000) }
  }

  contest
}

fn Contest.food_by_gulp(self) -> List<(Contestant, Int)> {
  @sea.gulps.map(gulp => (gulp.eater, gulp.haul.food))
}

test "the player wins a tie, whether they let go or the bell shuts their mouth" {
  rival = each(Contestant.snap, Contestant.morag, Contestant.barrel)
  (played_ms, grip) = each((1000, Grip.released), (59_990, Grip.released), (59_990, Grip.held))
  var contest = standoff(rival, played_ms)
  contest.advance(Orders { grip }, Filter {}, 16)
  expect contest.food_by_gulp() == [(:you, 11), (rival, 0)]
}

test "a player who holds on loses the shrimp, and one who cancels at the bell spends no gulp" {
  (played_ms, grip) = each((1000, Grip.held), (59_990, Grip.canceled))
  var contest = standoff(:morag, played_ms)
  contest.advance(Orders { grip }, Filter {}, 16)
  expect contest.food_by_gulp() == [(:morag, 11)]
}

test "the bell's gulp has the outline that was last drawn, even if the eel is on the move" {
  var contest = standoff(:snap, 59_900)
  drawn = contest.entrants[0].eel.open_mouth()
  contest.advance(Orders { target: Vector(500.0, 0.0), grip: :held }, Filter {}, 100)
  expect contest.players_gulps().first()?.mouth == drawn
}

test "a lit animal follows the player's eel, and leaves the rival that it began beside" {
  corner = Vector(-680.0, -120.0)
  crowd = List.filled(9, placed(salp, 700.0, 500.0))
  var contest = started(Sea([placed(shrimp, -480.0, -300.0)] + crowd))
  for _ in 0..140 {
    contest.advance(Orders { target: corner }, Filter.around(:shrimp), 100)
  }

  expect contest.sea.animals[0].motion.position.distance_to(corner) < 60.0
}

test "rivals feed themselves, and suspect nothing if the filter stays wide open" {
  var contest = started(Sea(shoals.stock(3, 300)))
  for _ in 0..60 {
    play_for(edit contest, 1000)
    expect contest.entrants.all(entrant => (entrant.rival?.suspicion else 0.0) == 0.0)
  }

  expect Contestant.all.map(who => gulps_taken(contest.sea.gulps, who)) == [0, 3, 3, 3]
}

test "a long search brings a rival to the player's crowd, even if it's all junk" {
  var contest = started(Sea(shoals.stock(3, 600)))
  play_for(edit contest, 25_000, filter: Filter.around(each(:shrimp, :jelly)))
  player = contest.entrants[0].eel.position
  expect contest.sea.gulps.any(gulp => gulp.mouth.center.distance_to(player) < 60.0)
}

test "each rival has used all its gulps by the bell, even if the lure is in a corner" {
  set_time_limit(120s)
  (seed, filter, target) = each<(Int, Filter, Vector?)>(
    (1, Filter.around(:krill), shoals.corner),
    (4, Filter.around(:krill), shoals.corner),
    (2, Filter { glow: Span(0, 60) }, none),
  )
  var contest = started_in(seed)
  while contest.phase is :playing { contest.advance(Orders { target }, filter, 125) }
  expect Contestant.all.map(who => gulps_taken(contest.sea.gulps, who)) == [0, 3, 3, 3]
}
