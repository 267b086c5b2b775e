// One contest: four eels, three gulps each, and a minute.
import ./contestant { Contestant }
import ./eel { Eel, Grip, Meal, Orders }
import ./filter { Filter }
import ./lookout
import ./rival { Rival, Situation, Temper }
import ./sea { Gulp, Sea }
import ./swimming { Lamp, Step }
import ./vector { Vector }

pub const gulps_each = 3
pub const contest_ms = 60_000
pub const longest_step_ms = 125

pub type StepMs = Int where 0 <= it <= longest_step_ms
pub type Phase = waiting | playing | over

// An eel, with the mind that steers it. The player's has none.
pub data Entrant { who: Contestant, eel: Eel, rival: Rival? = none }

pub type Contest {
  pub readonly sea: Sea,
  pub readonly entrants: [Entrant; 4],
  pub readonly phase: Phase = :waiting,
  pub readonly played_ms: Int = 0,

  // The animals' own clock, which also runs before the start.
  pub readonly sea_ms: Int = 0,
}
  claim every entrant in @entrants { (entrant.who is :you) == (entrant.rival is none) }
  // Nobody gets a fourth gulp, and the contest is over exactly when its minute is.
  claim every who: Contestant { gulps_taken(@sea.gulps, who) <= 3 }
  claim 0 <= @played_ms <= 60_000 and (@phase is :over) == (@played_ms == 60_000)

pub fn gulps_taken(gulps: [Gulp], who: Contestant) -> Int { gulps.count(gulp => gulp.eater == who) }

pub fn Contest.new(take sea: Sea) -> Contest {
  require sea.gulps.is_empty()

  Contest { sea, entrants: starting_line }
}

// These are in the order of `Contestant`.
const starting_line: [Entrant; 4] = [
  Entrant { who: :you, eel: Eel(Vector(0.0, 40.0), -0.4, 260.0) },
  rival_with(:snap, Temper {
    home: Vector(-480.0, -300.0),
    patience: 7.0,
    bite: 75,
    hunger_ms: 15_000,
  }),
  rival_with(:morag, Temper {
    home: Vector(520.0, -160.0),
    patience: 9.0,
    bite: 100,
    hunger_ms: 17_000,
  }),
  rival_with(:barrel, Temper {
    home: Vector(-300.0, 340.0),
    patience: 11.0,
    bite: 120,
    hunger_ms: 18_000,
  }),
]

fn rival_with(who: Contestant, temper: Temper) -> Entrant {
  Entrant { who, eel: Eel(temper.home, (-temper.home).angle(), 135.0), rival: Rival { temper } }
}

pub fn Contest.start(edit self) {
  if @phase is :waiting { @phase = :playing }
}

// Lets time pass, with the player's eel following `orders` and its lamp set to `filter`.
pub fn Contest.advance(edit self, orders: Orders, filter: Filter, ms: StepMs) {
  claim follows(old @sea, @sea)
  claim if old @phase is :over { identical(@sea, old @sea) and @phase is :over }
  claim if old @phase is :playing { @played_ms == min(old @played_ms + ms, 60_000) }

  // Rivals are shown the sea's sightings and no others, and the lamp is always the player's filter.
  claim before Rival.decide(_, _, seen) { identical(seen, lookout.sightings(old @sea.animals)) }
  claim before Sea.swim(_, lamp, _) { lamp.filter == filter }

  // Until the bell, the player never loses a gulp without letting go.
  claim if orders.grip is not :released and @phase is not :over {
    gulps_taken(@sea.gulps, :you) == gulps_taken(old @sea.gulps, :you)
  }

  match @phase {
    :waiting => @move_animals(Lamp { position: Vector {}, filter, pull: 0.0 }, ms)
    :playing => @play(orders, filter, min(ms, contest_ms - @played_ms))
    :over => {
      for edit entrant in @entrants {
        _ = entrant.eel.work_jaw(:canceled, ms)
        entrant.eel.swim(none, seconds(ms))
      }
    }
  }
}

// No animal appears, vanishes or turns into another, none comes back once it's eaten, and no gulp
// is rewritten.
pub spec fn follows(before: Sea, after: Sea) -> Bool {
  after.animals.size == before.animals.size
    and (every id, animal in before.animals {
      after.animals[id].traits == animal.traits
        and (animal.fate is :swimming or identical(after.animals[id], animal))
    })
    and after.gulps.size >= before.gulps.size
    and (every number, gulp in before.gulps { identical(after.gulps[number], gulp) })
}

// Jaws shut before any animal moves, so a gulp takes just what was last drawn inside its outline.
fn Contest.play(edit self, players_orders: Orders, filter: Filter, ms: StepMs) {
  require @phase is :playing and @played_ms + ms <= contest_ms
  claim follows(old @sea, @sea) and @played_ms == old @played_ms + ms

  is_last_step = @played_ms + ms == contest_ms
  sightings = lookout.sightings(@sea.animals)
  for seat in 0..@entrants.size {
    situation = @situation(seat, ms)
    var orders = players_orders
    if edit @entrants[seat].rival is some(rival) { orders = rival.decide(situation, sightings) }

    // The bell snaps any open mouth shut.
    if is_last_step and orders.grip is :held { orders.grip = :released }
    @work_jaw(seat, orders.grip, ms)
    @entrants[seat].eel.swim(orders.target, seconds(ms))
  }

  @move_animals(@sea.lamp(@entrants[0].eel.position, filter), ms)
  @played_ms += ms
  if is_last_step { @phase = :over }
}

fn Contest.situation(self, seat: Size, ms: Int) -> Situation {
  entrant = @entrants[seat]
  taken = gulps_taken(@sea.gulps, entrant.who)
  Situation {
    eel: entrant.eel,
    gulps_taken: taken,
    can_gulp: taken < gulps_each,
    played_ms: @played_ms,
    seconds: seconds(ms),
  }
}

fn Contest.work_jaw(edit self, seat: Size, grip: Grip, ms: Int) {
  edit entrant = @entrants[seat]
  has_gulps_left = gulps_taken(@sea.gulps, entrant.who) < gulps_each
  mouth = entrant.eel.work_jaw(if has_gulps_left { grip } else { :canceled }, ms) else return
  entrant.eel.jaw = :digesting(Meal { gulp: @sea.gulps.size, radius: mouth.radius })
  @sea.gulp(entrant.who, mouth)
}

fn Contest.move_animals(edit self, lamp: Lamp, ms: Int) {
  @sea.swim(lamp, Step { clock: seconds(@sea_ms), length: seconds(ms) })
  @sea_ms += ms
}

fn seconds(ms: Int) -> F64 { F64(ms) / 1000.0 }
