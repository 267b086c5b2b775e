// One contest: four eels, three gulps each, and a minute.
import ./animal { Motion }
import ./contestant { Contestant }
import ./depth { Depth }
import ./eel { Eel, Grip, Meal, Orders }
import ./fair_play { has_obeyed, is_blind_turn, played_blind }
import ./filter { Filter }
import ./lookout
import ./promises {
  all_gulped_as_drawn, follows, has_snapped, is_latest_gulp, kept_time, player_gulped_as_drawn,
  snaps, stood_still, swam_by, swam_by_players_lamp, swelled, took_turn,
}
import ./punctuality { rivals_are_on_time }
import ./rival { Rival, Situation, Temper }
import ./sea { Gulp, Sea }
import ./swimming { Lamp, Step }
import ./vector { Vector }

pub const gulps_each = 3
pub const contest_ms = 60_000
pub const longest_step_ms = 250

pub type StepMs = Int where 0 <= it <= longest_step_ms
pub type Phase = waiting | playing | over

// An eel, with the mind that steers it. The player's has none.
pub data Entrant { who: Contestant, eel: Eel, rival: Rival? = none }

pub type Contest {
  pub readonly sea: Sea,
  pub readonly entrants: [Entrant; 4],
  pub readonly phase: Phase = :waiting,
  pub readonly played_ms: Int = 0,

  // The animals' own clock, which also runs before the start.
  pub readonly sea_ms: Int = 0,
}
  claim every entrant in @entrants { (entrant.who is :you) == (entrant.rival is none) }
  claim every seat, entrant in @entrants { Int(entrant.who) == seat }
  // A mouth is only ever open if it could gulp.
  claim every entrant in @entrants {
    if entrant.eel.jaw is :inflating(_) {
      @phase is :playing and gulps_taken(@sea.gulps, entrant.who) < 3
    }
  }
  // What an eel is swallowing, and so what its chart shows, is its own latest gulp.
  claim every entrant in @entrants {
    if entrant.eel.jaw is :digesting(meal) {
      is_latest_gulp(@sea.gulps, meal.gulp, entrant.who)
        and meal.radius == @sea.gulps[meal.gulp].mouth.radius
    }
  }
  claim if @phase is :waiting { @played_ms == 0 }
  // Nobody gets a fourth gulp, and the contest is over exactly when its minute is.
  claim every who: Contestant { gulps_taken(@sea.gulps, who) <= 3 }
  claim @sea.gulps.size == Contestant.all.sum(who => gulps_taken(@sea.gulps, who))
  claim 0 <= @played_ms <= 60_000 and (@phase is :over) == (@played_ms == 60_000)
  claim every pub method { follows(old @sea, @sea) }

pub fn gulps_taken(gulps: [Gulp], who: Contestant) -> Int { gulps.count(gulp => gulp.eater == who) }

pub fn Contest.new(take sea: Sea, depth: Depth = :twilight) -> Contest {
  require sea.gulps.is_empty()

  var entrants = starting_line
  for edit entrant in entrants {
    if edit entrant.rival is some(rival) { rival.temper.patience *= depth.patience }
  }

  Contest { sea, entrants }
}

// These are in the order of `Contestant`.
const starting_line: [Entrant; 4] = [
  Entrant { who: :you, eel: Eel(Vector(0.0, 40.0), -0.4, 260.0) },
  rival_with(:snap, Temper {
    home: Vector(-480.0, -300.0),
    patience: 7.0,
    bite: 75,
    hunger_ms: 15_000,
  }),
  rival_with(:morag, Temper {
    home: Vector(520.0, -160.0),
    patience: 9.0,
    bite: 100,
    hunger_ms: 17_000,
  }),
  rival_with(:barrel, Temper {
    home: Vector(-300.0, 340.0),
    patience: 11.0,
    bite: 120,
    hunger_ms: 18_000,
  }),
]

fn rival_with(who: Contestant, temper: Temper) -> Entrant {
  Entrant { who, eel: Eel(temper.home, (-temper.home).angle(), 135.0), rival: Rival { temper } }
}

pub fn Contest.start(edit self) {
  if @phase is :waiting { @phase = :playing }
}

// Lets time pass, with the player's eel following `orders` and its lamp set to `filter`.
pub fn Contest.advance(edit self, orders: Orders, filter: Filter, ms: StepMs) {
  claim kept_time(old self, self, ms)

  // Rivals are shown the sea's sightings and no others, and the lamp is always the player's filter.
  claim before Rival.decide(_, _, seen) { identical(seen, lookout.sightings(old @sea.animals)) }
  claim before Sea.swim(_, lamp, _) { lamp.filter == filter }

  // What a rival then does depends on nothing else but itself and the clock.
  claim if old @phase is :playing {
    every seat in 1..4 {
      played_blind(old self, self, seat, min(ms, 60_000 - old @played_ms))
    }
  }

  // A rival never leaves itself too little time for its gulps.
  claim if rivals_are_on_time(old self) { rivals_are_on_time(self) }

  // Nothing lures an animal but the player's lamp, which is off until the start.
  claim if old @phase is :playing {
    swam_by_players_lamp(old self, self, filter, min(ms, 60_000 - old @played_ms))
  }

  claim if old @phase is :waiting {
    swam_by(Lamp { position: Vector {}, filter, pull: 0.0 }, old self, self, ms)
  }

  // Holding opens the mouth and swells it, for as long as there's a gulp left.
  claim if orders.grip is :held and @phase is :playing and gulps_taken(old @sea.gulps, :you) < 3 {
    swelled(old @entrants[0].eel.jaw, @entrants[0].eel.jaw, ms)
  }

  claim if orders.grip is not :held { @entrants[0].eel.jaw is not :inflating(_) }

  // Letting go does gulp, and so does holding on until the bell. Nothing else does.
  spec player_snaps = snaps(old @entrants[0].eel.jaw, orders.grip, old @played_ms + ms >= 60_000)
  claim gulps_taken(@sea.gulps, :you) == gulps_taken(old @sea.gulps, :you) + Int(player_snaps)
  claim if player_snaps { player_gulped_as_drawn(old self, self) }
  claim all_gulped_as_drawn(old self, self)

  match @phase {
    :waiting => @move_animals(Lamp { position: Vector {}, filter, pull: 0.0 }, ms)
    :playing => {
      step = min(ms, contest_ms - @played_ms)
      @play(orders, filter, step)
      proof punctuality.rivals_stay_on_time(old self, self, step)
    }
    :over => {
      for edit entrant in @entrants {
        _ = entrant.eel.work_jaw(:canceled, ms)
        entrant.eel.swim(none, seconds(ms))
      }
    }
  }
}

// Jaws shut before any animal moves, and the player's shuts first.
fn Contest.play(edit self, orders: Orders, filter: Filter, ms: StepMs) {
  require @phase is :playing and @played_ms + ms <= contest_ms
  claim follows(old @sea, @sea) and @played_ms == old @played_ms + ms
  spec player_snaps = snaps(old @entrants[0].eel.jaw, orders.grip, old @played_ms + ms == 60_000)
  claim gulps_taken(@sea.gulps, :you) == gulps_taken(old @sea.gulps, :you) + Int(player_snaps)
  claim if player_snaps { player_gulped_as_drawn(old self, self) }
  claim all_gulped_as_drawn(old self, self)
  claim swam_by_players_lamp(old self, self, filter, ms)
  claim every seat in 1..4 { played_blind(old self, self, seat, ms) }

  sightings = lookout.sightings(@sea.animals)
  @obey(0, orders, ms)
  for seat in 1..@entrants.size {
    invariant @phase is :playing and @played_ms == old @played_ms
    invariant follows(old @sea, @sea) and stood_still(old @sea, @sea)
    invariant every later in seat..4 { identical(@entrants[later], old @entrants[later]) }
    invariant every done in 0..seat {
      if @played_ms + ms == 60_000 { @entrants[done].eel.jaw is not :inflating(_) }
    }

    invariant gulps_taken(@sea.gulps, :you) == gulps_taken(old @sea.gulps, :you) + Int(player_snaps)
    invariant if player_snaps { player_gulped_as_drawn(old self, self) }
    invariant all_gulped_as_drawn(old self, self)
    invariant every done in 1..seat { played_blind(old self, self, done, ms) }
    invariant every who: Contestant {
      if Int(who) >= seat {
        gulps_taken(@sea.gulps, who) == gulps_taken(old @sea.gulps, who)
      }
    }

    @move_rival(seat, sightings, ms)
  }

  @move_animals(@sea.lamp(@entrants[0].eel.position, filter), ms)
  @played_ms += ms
  if @played_ms == contest_ms { @phase = :over }
}

fn Contest.move_rival(edit self, seat: Size, sightings: [Motion], ms: StepMs) {
  require @phase is :playing and 1 <= seat < 4
  spec was = old @entrants[seat]
  spec taken = gulps_taken(old @sea.gulps, was.who)
  claim took_turn(old self, self, seat, ms)
  claim is_blind_turn(was, @entrants[seat], taken, @played_ms, ms, sightings)

  situation = @situation(seat, ms)
  edit rival = @entrants[seat].rival else panic("every seat but the first has a rival")
  orders = rival.decide(situation, sightings)
  @obey(seat, orders, ms)
}

fn Contest.situation(self, seat: Size, ms: Int) -> Situation {
  entrant = @entrants[seat]
  taken = gulps_taken(@sea.gulps, entrant.who)
  Situation {
    eel: entrant.eel,
    gulps_taken: taken,
    can_gulp: taken < gulps_each,
    played_ms: @played_ms,
    seconds: seconds(ms),
  }
}

fn Contest.obey(edit self, seat: Size, orders: Orders, ms: StepMs) {
  require @phase is :playing and seat < 4
  spec was = old @entrants[seat]
  spec taken = gulps_taken(old @sea.gulps, was.who)
  spec is_bell = old @played_ms + ms == 60_000
  claim took_turn(old self, self, seat, ms) and identical(@entrants[seat].rival, was.rival)
  claim has_snapped(was.eel, @entrants[seat].eel) == snaps(was.eel.jaw, orders.grip, is_bell)
  claim has_obeyed(was.eel, @entrants[seat].eel, orders, taken, is_bell, ms)

  edit entrant = @entrants[seat]
  grip = allowed_grip(
    orders.grip,
    gulps_taken(@sea.gulps, entrant.who) < gulps_each,
    @played_ms + ms == contest_ms,
  )
  if entrant.eel.work_jaw(grip, ms) is some(mouth) {
    entrant.eel.jaw = :digesting(Meal { gulp: @sea.gulps.size, radius: mouth.radius })
    @sea.gulp(entrant.who, mouth)
  }

  entrant.eel.swim(orders.target, seconds(ms))
}

// A full eel can't open its mouth, and the bell snaps any open mouth shut.
table allowed_grip(grip: Grip, has_gulps_left: Bool, is_last_step: Bool) -> Grip {
  _     | false | _    => :canceled
  :held | true  | true => :released
  _     | true  | _    => grip
}

fn Contest.move_animals(edit self, lamp: Lamp, ms: Int) {
  @sea.swim(lamp, Step { clock: seconds(@sea_ms), length: seconds(ms) })
  @sea_ms += ms
}

fn seconds(ms: Int) -> F64 { F64(ms) / 1000.0 }
