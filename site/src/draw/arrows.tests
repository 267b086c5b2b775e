import ../rules/contest { Contest, StepMs }
import ../rules/contestant { Contestant }
import ../rules/depth { Depth }
import ../rules/eel { Orders }
import ../rules/filter { Filter }
import ../rules/samples { started_in }
import ../rules/species { Level, Span }

const laptop = Camera { frame: Vector(936.0, 738.0) }

// It has to be within about 18° of the line to the player.
fn points_at_player(contest: Contest, who: Contestant, camera: Camera) -> Bool {
  arrow = arrow_of(camera, contest.entrants[Int(who)]) else return false
  lamp = camera.to_screen(contest.entrants[0].eel.position)
  arrow.forward.dot((lamp - arrow.start).unit()) > 0.95
}

// The rivals that have had no arrow toward the player, who has kept still for 30 seconds.
fn left_without_arrow(
  take contest: Contest,
  filter: Filter,
  step: StepMs,
  camera: Camera = laptop,
) -> List<Contestant> {
  var waiting: List<Contestant> = [:snap, :morag, :barrel]
  while contest.played_ms + step <= 30_000 and not waiting.is_empty() {
    contest.advance(Orders {}, filter, step)
    waiting.retain(who => not points_at_player(contest, who, camera))
  }

  waiting
}

test "a search that lights two thirds of the sea draws every rival's arrow" {
  set_time_limit(120s)
  (seed, filter) = each((2, Filter { glow: Span(0, 60) }), (1, Filter { richness: Span(35, 99) }))
  expect left_without_arrow(started_in(seed), filter, each(33, 250)) == []
}

test "so does a search for 1,000 animals, of which the rivals happen to watch very few" {
  set_time_limit(120s)
  (seed, filter) = each(
    (4, Filter { size: Span(56, 68), glow: Span(50, 91), richness: Span(71, 94) }),
    (21, Filter { size: Span(0, 57), glow: Span(39, 53), richness: Span(69, 75) }),
  )
  contest = started_in(seed)
  expect lit_by(contest, filter) >= 1000
  expect left_without_arrow(contest, filter, 100) == []
}

test "a rival that's only a few pixels from the player gets an arrow too" {
  filter = Filter { size: Span(13, 99), glow: Span(28, 99), richness: Span(0, 55) }
  camera = Camera { frame: Vector(180.0, 1000.0) }
  expect left_without_arrow(started_in(9), filter, 81, camera: camera) == []
}

test "a lamp that's dark or wide open draws no arrow all minute" {
  set_time_limit(120s)
  filter = each(Filter {}, Filter { size: Span(99, 99), glow: Span(0, 0) })
  (seed, step) = each((1, 250), (2, 125))
  var contest = started_in(seed, depth: each(Depth.all))
  while contest.phase is :playing {
    contest.advance(Orders {}, filter, step)
    expect contest.entrants.all(entrant => arrow_of(laptop, entrant) is none)
  }
}

type Lit = Int where 1000 <= it <= 67_000
type Step = Int where 16 <= it <= 250
type Side = Int where 180 <= it <= 2000

// The filters round `middle` grow by one level of one trait at a time, until they're wide open.
fn filter_round(middle: (Level, Level, Level), growth: Int) -> Filter {
  spans = List.filled_by(3, kind => {
    (level, reach) = (Int([middle.0, middle.1, middle.2][kind]), (growth + kind) / 3)
    Span(max(level - reach, 0), min(level + reach, 99))
  })

  Filter { size: spans[0], glow: spans[1], richness: spans[2] }
}

fn lit_by(contest: Contest, filter: Filter) -> Int {
  contest.sea.animals.count(animal => filter.shows(animal.traits))
}

test "any filter that lights 1,000 to 67,000 draws every arrow, on any canvas and at any frame rate" (
  seed: u16,
  middle: (Level, Level, Level),
  wanted: Lit,
  step: Step,
  width: Side,
  height: Side,
) {
  set_time_limit(240s)
  contest = started_in(seed, depth: each(Depth.all))
  filters = List.filled_by(300, growth => filter_round(middle, growth))
  first = filters.partition_point(filter => lit_by(contest, filter) < wanted)
  filter = filters[if lit_by(contest, filters[first]) > 67_000 { first - 1 } else { first }]
  expect 1000 <= lit_by(contest, filter) <= 67_000

  camera = Camera { frame: Vector(F64(width), F64(height)) }
  expect left_without_arrow(contest, filter, step, camera: camera) == []
}
