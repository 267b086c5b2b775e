// How hard each depth is, for a player who keeps still.
import ./contest { Contest }
import ./contestant { Contestant }
import ./depth { Depth }
import ./eel { Orders }
import ./filter { Filter }
import ./mimicry { Mimicry, button_filter }
import ./samples { play_for, started_in }
import ./sea { Sea }
import ./shoals
import ./species { Species }
import ./standings

type Lure = buttons | clean_filters

fn passes(seed: Int, depth: Depth, lure: Lure, look_ms: Int) -> Bool {
  var contest = started_in(seed, depth: depth)
  mimicry = Mimicry.of(seed, depth) else panic("the deep has mimics")
  for food in [Species.shrimp, Species.lanternfish, Species.krill] {
    filter = if lure is :buttons {
      button_filter(food, mimicry)
    } else {
      mimicry.clean_filter(food)
    }

    play_for(edit contest, look_ms, filter: filter)
    play_for(edit contest, 1100, grip: :held, filter: filter)
    play_for(edit contest, 4000)
  }

  // The player has no gulp left, and skips to the bell.
  if standings.total_of(contest.sea.gulps, :you) < 15_000 { return false }
  while contest.phase is :playing { contest.advance(Orders {}, Filter {}, 250) }
  standings.place_of(contest.sea.gulps, :you) == 1
}

fn passes_in_20_seas(depth: Depth, lure: Lure, look_ms: Int) -> Int {
  List.filled_by(20, index => index + 1).count(seed => passes(seed, depth, lure, look_ms))
}

test "the species' buttons seldom pass the Midnight" {
  set_time_limit(600s)
  expect passes_in_20_seas(:midnight, :buttons, 7000) <= 7
}

test "the clean filters nearly always pass the Midnight" {
  set_time_limit(600s)
  expect passes_in_20_seas(:midnight, :clean_filters, 7000) >= 16
}

test "a quick look with each clean filter usually passes the Abyss" {
  set_time_limit(600s)
  expect passes_in_20_seas(:abyss, :clean_filters, 5000) >= 14
}

test "a long look seldom passes the Abyss" {
  set_time_limit(600s)
  expect passes_in_20_seas(:abyss, :clean_filters, 10_000) <= 7
}

// The animals are the same whatever the `depth` of the rivals.
fn ms_until_charge(who: Contestant, depth: Depth) -> Int {
  var contest = Contest(Sea(shoals.stock(3, 2500)), depth: depth)
  contest.start()
  while contest.phase is :playing {
    play_for(edit contest, 100, filter: Filter.around(:shrimp))
    if contest.entrants[Int(who)].rival?.is_charging == true { break }
  }

  contest.played_ms
}

test "each rival charges after about half as long a look in the Abyss, and only there" {
  who = each(Contestant.snap, Contestant.morag, Contestant.barrel)
  usual = ms_until_charge(who, :twilight)
  expect ms_until_charge(who, :midnight) == usual
  expect usual * 45 <= ms_until_charge(who, :abyss) * 100 <= usual * 55
}

test "in the Abyss, a junk's button baits a rival into a gulp that costs it points" {
  set_time_limit(120s)
  (seed, junk) = (each(1, 2), each(Species.sparkle, Species.salp, Species.fireworm, Species.jelly))
  var contest = started_in(seed, depth: :abyss)
  while contest.sea.gulps.is_empty() {
    play_for(edit contest, 100, filter: button_filter(junk, Mimicry.of(seed, :abyss)))
  }

  bitten = contest.sea.gulps[0]
  expect bitten.mouth.center.distance_to(contest.entrants[0].eel.position) < 60.0
  expect bitten.haul.score() < 0
}
