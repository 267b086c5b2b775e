// The proof that every rival uses all its gulps by the bell. The page runs none of this.
import ./contest { Contest, StepMs, gulps_taken }
import ./eel { Jaw }
import ./fair_play { played_blind }

pub spec fn rivals_are_on_time(contest: Contest) -> Bool {
  every seat in 1..4 { is_on_time(contest, seat) }
}

spec fn is_on_time(contest: Contest, seat: Int) -> Bool {
  require 0 <= seat < 4

  entrant = contest.entrants[seat]
  left = 3 - gulps_taken(contest.sea.gulps, entrant.who)
  left == 0 or contest.played_ms + next_snap_ms(entrant.eel.jaw) + (left - 1) * 5650 <= 60_000
}

// The longest that a rival in a hurry takes to snap, however the steps fall. Just after one snap,
// that's 5,650 ms.
spec fn next_snap_ms(jaw: Jaw) -> Int {
  match jaw {
    :shut => 1700
    :inflating(held_ms) => if held_ms < 1200 { 1700 - held_ms } else { 250 }
    :digesting(meal) => max(3700 - meal.ms, 0) + 250 + 1700
  }
}

pub proof fn rivals_stay_on_time(before: Contest, after: Contest, ms: StepMs) {
  require after.played_ms == before.played_ms + ms
  require every seat in 1..4 { played_blind(before, after, seat, ms) }

  claim if rivals_are_on_time(before) { rivals_are_on_time(after) }

  prove every seat in 1..4 {
    if is_on_time(before, seat) { is_on_time(after, seat) }
  } by {
    rival_stays_on_time(before, after, seat, ms)
  }
}

proof fn rival_stays_on_time(before: Contest, after: Contest, seat: Int, ms: StepMs) {
  require 1 <= seat < 4 and after.played_ms == before.played_ms + ms
  require played_blind(before, after, seat, ms)

  claim if is_on_time(before, seat) { is_on_time(after, seat) }
}
