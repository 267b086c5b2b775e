import ./contestant { Contestant }
import ./sea { Gulp }

pub fn scores_of(gulps: [Gulp], who: Contestant) -> List<Int> {
  gulps.filter(gulp => gulp.eater == who).map(gulp => gulp.haul.score())
}

pub fn total_of(gulps: [Gulp], who: Contestant) -> Int { scores_of(gulps, who).sum() }

// Eels that tie share a place.
pub fn place_of(gulps: [Gulp], who: Contestant) -> Int {
  claim (result == 1)
    == (every other: Contestant { total_of(gulps, other) <= total_of(gulps, who) })

  1 + Contestant.all.count(other => total_of(gulps, other) > total_of(gulps, who))
}

pub fn winners(gulps: [Gulp]) -> List<Contestant> {
  Contestant.all.filter(who => place_of(gulps, who) == 1)
}
