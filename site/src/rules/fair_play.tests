import ./animal { Traits }
import ./sea { Sea }
import ./shoals
import ./species { Level, Span }
import ./vector { Vector }

// Every animal has this richness, and the filter hides them all, so none is lured.
fn played_in_the_dark(richness: Level, filter: Filter, destination: Vector) -> Contest {
  stock = shoals.stock(3, 300).map(((traits, motion)) => (Traits { ..traits, richness }, motion))
  var contest = Contest(Sea(stock))
  contest.start()
  for _ in 0..480 { contest.advance(Orders { target: destination }, filter, 125) }
  contest
}

test "rivals gulp in the same places, whatever the richness, the filter or the player's place" {
  one = played_in_the_dark(5, Filter { richness: Span(50, 99) }, Vector(600.0, 400.0))
  other = played_in_the_dark(95, Filter { richness: Span(0, 49) }, Vector(-480.0, -300.0))
  expect one.sea.gulps.size == 9 and one.sea.gulps != other.sea.gulps
  expect one.sea.gulps.map(gulp => gulp.mouth) == other.sea.gulps.map(gulp => gulp.mouth)
  expect one.entrants[1..] == other.entrants[1..]
}
