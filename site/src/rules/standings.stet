import ./contestant { Contestant }
import ./mouth { Haul }
import ./sea { Gulp }

// What an eel has earned: the food in its own gulps, less their junk and their seawater.
pub spec fn earned(gulps: [Gulp], who: Contestant) -> Int {
  gulps.sum(gulp => if gulp.eater == who {
    gulp.haul.food - gulp.haul.junk - gulp.haul.water
  } else {
    0
  })
}

// These are the most that one gulp could get from 100,000 animals.
fn is_possible(haul: Haul) -> Bool {
  0 <= haul.food <= 2_500_000 and 0 <= haul.junk <= 1_300_000 and 0 <= haul.water <= 10_000
}

// No total is higher than a whole contest's twelve gulps could make it.
pub const highest_total = 12 * 2_500_000

// `Engine.scene` proves that the page's gulps always meet this `require`.
pub fn total_of(gulps: [Gulp], who: Contestant) -> Int {
  require gulps.size <= 12 and gulps.all(gulp => is_possible(gulp.haul))
  claim result == earned(gulps, who) and result <= highest_total
  claim never panics

  var total = 0
  for gulp in gulps {
    if gulp.eater == who { total += gulp.haul.score() }
  }

  total
}

// Eels that tie share a place.
pub fn place_of(gulps: [Gulp], who: Contestant) -> Int {
  claim result == 1 + Contestant.all.count(other => earned(gulps, other) > earned(gulps, who))

  1 + Contestant.all.count(other => total_of(gulps, other) > total_of(gulps, who))
}

pub fn winners(gulps: [Gulp]) -> List<Contestant> {
  claim every who: Contestant {
    result.has(who) == (every other: Contestant { earned(gulps, other) <= earned(gulps, who) })
  }

  Contestant.all.filter(who => place_of(gulps, who) == 1)
}
