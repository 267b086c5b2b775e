// The proof that rivals read only visible movement. The page runs none of this.
import ./animal { Motion }
import ./contest { Contest, Entrant, StepMs, gulps_taken }
import ./eel { Eel, Grip, Meal, Orders }
import ./filter { Filter }
import ./lookout { move_alike }
import ./promises { has_snapped }
import ./rival { Situation }

// Take two contests whose animals move alike, and whose rivals are alike. The animals' traits, the
// scores, and the player's eel, orders and filter may all differ. A step later the rivals are still
// alike, so they stay that way for as long as the animals go on moving alike.
pub fn rivals_read_only_movement(
  edit one: Contest,
  edit other: Contest,
  orders: (Orders, Orders),
  filters: (Filter, Filter),
  ms: StepMs,
) -> ProofOnly<Bool> {
  proved require one.phase is :playing and other.phase is :playing
  proved require move_alike(one.sea.animals, other.sea.animals) and rivals_are_alike(one, other)
  claim result

  proof lookout.only_movement_is_seen(one.sea.animals, other.sea.animals)
  spec step = min(ms, 60_000 - one.played_ms)
  one.advance(orders.0, filters.0, ms)
  other.advance(orders.1, filters.1, ms)
  prove every seat in 1..4 { are_alike(one, other, seat) } by {
    blind_rivals_stay_alike(old one, one, old other, other, seat, step)
  }

  proof_only(rivals_are_alike(one, other))
}

pub spec fn rivals_are_alike(one: Contest, other: Contest) -> Bool {
  one.played_ms == other.played_ms and (every seat in 1..4 { are_alike(one, other, seat) })
}

spec fn are_alike(one: Contest, other: Contest, seat: Int) -> Bool {
  require 0 <= seat < 4

  who = one.entrants[seat].who
  identical(body_and_mind(one.entrants[seat]), body_and_mind(other.entrants[seat]))
    and gulps_taken(one.sea.gulps, who) == gulps_taken(other.sea.gulps, who)
}

// This leaves out a meal's number in the sea's record, which tells how often the others have
// gulped.
pub fn body_and_mind(entrant: Entrant) -> Entrant {
  :digesting(meal) = entrant.eel.jaw else return entrant
  Entrant { ..entrant, eel: Eel { ..entrant.eel, jaw: :digesting(Meal { ..meal, gulp: 0 }) } }
}

// The rival in this seat did just what `blind_turn` does.
pub spec fn played_blind(before: Contest, after: Contest, seat: Int, ms: StepMs) -> Bool {
  require 0 <= seat < 4

  (was, now) = (before.entrants[seat], after.entrants[seat])
  taken = gulps_taken(before.sea.gulps, was.who)
  is_blind_turn(was, now, taken, before.played_ms, ms, lookout.sightings(before.sea.animals))
    and gulps_taken(after.sea.gulps, was.who) == taken + Int(has_snapped(was.eel, now.eel))
}

pub spec fn is_blind_turn(
  was: Entrant,
  now: Entrant,
  taken: Int,
  played_ms: Int,
  ms: StepMs,
  seen: [Motion],
) -> Bool {
  opaque

  gulp = meal_number(now.eel)
  blind_turn(was, taken, played_ms, ms, seen, gulp) returns _
    and (if blind_turn(was, taken, played_ms, ms, seen, gulp) returns model {
      identical(now, model)
    })
}

pub spec fn has_obeyed(
  was: Eel,
  now: Eel,
  orders: Orders,
  taken: Int,
  is_bell: Bool,
  ms: StepMs,
) -> Bool {
  gulp = meal_number(now)
  obeyed(was, orders, taken, is_bell, ms, gulp) returns _
    and (if obeyed(was, orders, taken, is_bell, ms, gulp) returns model { identical(now, model) })
}

fn meal_number(eel: Eel) -> Size {
  if eel.jaw is :digesting(meal) { meal.gulp } else { 0 }
}

// A model of a rival's turn, whose parameters are all that it may go by. It checks the contest's
// own code, so keep the two apart.
fn blind_turn(
  entrant: Entrant,
  taken: Int,
  played_ms: Int,
  ms: StepMs,
  seen: [Motion],
  gulp: Size,
) -> Entrant {
  var rival = entrant.rival else return entrant
  situation = Situation {
    eel: entrant.eel,
    gulps_taken: taken,
    can_gulp: taken < 3,
    played_ms,
    seconds: F64(ms) / 1000.0,
  }

  orders = rival.decide(situation, seen)
  eel = obeyed(entrant.eel, orders, taken, played_ms == 60_000 - ms, ms, gulp)
  Entrant { who: entrant.who, eel, rival }
}

fn obeyed(was: Eel, orders: Orders, taken: Int, is_bell: Bool, ms: StepMs, gulp: Size) -> Eel {
  var eel = was, grip = orders.grip
  if is_bell and grip is :held { grip = :released }
  if taken >= 3 { grip = :canceled }
  if eel.work_jaw(grip, ms) is some(mouth) {
    eel.jaw = :digesting(Meal { gulp, radius: mouth.radius })
  }

  eel.swim(orders.target, F64(ms) / 1000.0)
  eel
}

proof fn blind_rivals_stay_alike(
  one: Contest,
  one_later: Contest,
  other: Contest,
  other_later: Contest,
  seat: Int,
  ms: StepMs,
) {
  require 1 <= seat < 4 and one.played_ms == other.played_ms and are_alike(one, other, seat)
  require identical(lookout.sightings(one.sea.animals), lookout.sightings(other.sea.animals))
  require played_blind(one, one_later, seat, ms) and played_blind(other, other_later, seat, ms)

  claim are_alike(one_later, other_later, seat)
}
