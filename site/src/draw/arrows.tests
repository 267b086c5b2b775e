import ../rules/contest { Contest, StepMs }
import ../rules/contestant { Contestant }
import ../rules/eel { Orders }
import ../rules/filter { Filter }
import ../rules/samples { started_in }
import ../rules/species { Span }

const laptop = Camera { frame: Vector(936.0, 738.0) }

// It has to be within about 18° of the line to the player.
fn points_at_player(contest: Contest, who: Contestant, camera: Camera) -> Bool {
  arrow = arrow_of(camera, contest.entrants[Int(who)]) else return false
  lamp = camera.to_screen(contest.entrants[0].eel.position)
  arrow.forward.dot((lamp - arrow.start).unit()) > 0.95
}

// The rivals that have had no arrow toward the player, who has kept still for 30 seconds.
fn left_without_arrow(
  take contest: Contest,
  filter: Filter,
  step: StepMs,
  camera: Camera = laptop,
) -> List<Contestant> {
  var waiting: List<Contestant> = [:snap, :morag, :barrel]
  while contest.played_ms + step <= 30_000 and not waiting.is_empty() {
    contest.advance(Orders {}, filter, step)
    waiting.retain(who => not points_at_player(contest, who, camera))
  }

  waiting
}

test "a search that lights two thirds of the sea draws every rival's arrow" {
  set_time_limit(120s)
  (seed, filter) = each((2, Filter { glow: Span(0, 60) }), (1, Filter { richness: Span(35, 99) }))
  expect left_without_arrow(started_in(seed), filter, each(33, 250)) == []
}

test "so does a search for 1,000 animals, of which the rivals happen to watch very few" {
  set_time_limit(120s)
  (seed, filter) = each(
    (4, Filter { size: Span(56, 68), glow: Span(50, 91), richness: Span(71, 94) }),
    (21, Filter { size: Span(0, 57), glow: Span(39, 53), richness: Span(69, 75) }),
  )
  contest = started_in(seed)
  expect contest.sea.animals.count(animal => filter.shows(animal.traits)) >= 1000
  expect left_without_arrow(contest, filter, 100) == []
}

test "a lamp that's dark or wide open draws no arrow all minute" {
  set_time_limit(120s)
  filter = each(Filter {}, Filter { size: Span(99, 99), glow: Span(0, 0) })
  (seed, step) = each((1, 250), (2, 125))
  var contest = started_in(seed)
  while contest.phase is :playing {
    contest.advance(Orders {}, filter, step)
    expect contest.entrants.all(entrant => arrow_of(laptop, entrant) is none)
  }
}
