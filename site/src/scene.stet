// All of a contest but its animals, which is small enough to hand to the page on every frame.
import ./rules/contest { Contest, Entrant, Phase, contest_ms, gulps_each, gulps_taken }
import ./rules/contestant { Contestant }
import ./rules/eel { Eel }
import ./rules/sea { Gulp, Sea }

pub data Scene {
  phase: Phase,
  played_ms: Int,
  sea_ms: Int,
  entrants: [Entrant; 4],
  gulps: List<Gulp>,
}

pub fn Scene.of(contest: Contest) -> Scene {
  Scene {
    phase: contest.phase,
    played_ms: contest.played_ms,
    sea_ms: contest.sea_ms,
    entrants: contest.entrants,
    gulps: contest.sea.gulps,
  }
}

pub fn Scene.opening() -> Scene { Scene.of(Contest(Sea([]))) }

pub fn Scene.player(self) -> Eel { @entrants[Int(Contestant.you)].eel }
pub fn Scene.gulps_left(self, who: Contestant) -> Int { gulps_each - gulps_taken(@gulps, who) }
pub fn Scene.ms_left(self) -> Int { contest_ms - @played_ms }
pub fn Scene.seconds_left(self) -> Int { @ms_left().ceil_div(1000) }

// After the bell, any last gulps are still swallowed before everything stops.
pub fn Scene.is_frozen(self) -> Bool {
  @phase is :over and @entrants.all(entrant => entrant.eel.jaw is :shut)
}

pub fn Scene.chargers(self) -> List<Contestant> {
  if @phase is not :playing { return [] }
  @entrants.filter(entrant => entrant.rival?.is_charging else false).map(entrant => entrant.who)
}

// The gulp that the player is swallowing.
pub fn Scene.players_meal(self) -> Gulp? {
  if @player().jaw is :digesting(meal) { @gulps[meal.gulp] } else { none }
}

// The time in seconds for anything that's animated. It stops when the scene freezes.
pub fn Scene.clock(self) -> F64 { F64(@sea_ms) / 1000.0 }
