import ./contestant { Contestant }
import ./sea { Gulp }

// What an eel has earned: the food in its own gulps, less their junk and their seawater.
pub spec fn earned(gulps: [Gulp], who: Contestant) -> Int {
  gulps.sum(gulp => if gulp.eater == who {
    gulp.haul.food - gulp.haul.junk - gulp.haul.water
  } else {
    0
  })
}

pub fn total_of(gulps: [Gulp], who: Contestant) -> Int {
  claim result == earned(gulps, who)

  gulps.sum(gulp => if gulp.eater == who { gulp.haul.score() } else { 0 })
}

// Eels that tie share a place.
pub fn place_of(gulps: [Gulp], who: Contestant) -> Int {
  claim (result == 1) == (every other: Contestant { earned(gulps, other) <= earned(gulps, who) })
  claim result == 1 + Contestant.all.count(other => earned(gulps, other) > earned(gulps, who))

  1 + Contestant.all.count(other => total_of(gulps, other) > total_of(gulps, who))
}

pub fn winners(gulps: [Gulp]) -> List<Contestant> {
  claim every who: Contestant {
    result.has(who) == (every other: Contestant { earned(gulps, other) <= earned(gulps, who) })
  }

  Contestant.all.filter(who => place_of(gulps, who) == 1)
}
