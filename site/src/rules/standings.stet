import ./contestant { Contestant }
import ./sea { Gulp }

pub fn scores_of(gulps: [Gulp], who: Contestant) -> List<Int> {
  gulps.filter(gulp => gulp.eater == who).map(gulp => gulp.haul.score())
}

pub fn total_of(gulps: [Gulp], who: Contestant) -> Int { scores_of(gulps, who).sum() }
