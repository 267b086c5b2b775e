// Animals for tests, whose worth is easy to add up by hand, and whole seas of them.
import ./animal { Motion, Traits }
import ./contest { Contest }
import ./contestant { Contestant }
import ./depth { Depth }
import ./mouth { Haul, Mouth }
import ./sea { Gulp, Sea }
import ./shoals
import ./vector { Vector }

// Worth 11 points.
pub const shrimp = Traits { species: :shrimp, size: 50, glow: 20, richness: 80 }

// Costs 4 points.
pub const salp = Traits { species: :salp, size: 24, glow: 10, richness: 5 }

pub fn placed(traits: Traits, x: F64, y: F64) -> (Traits, Motion) {
  (traits, Motion { position: Vector(x, y) })
}

// A contest in one of the page's own seas, which has just begun.
pub fn started_in(seed: Int, depth: Depth = :twilight) -> Contest {
  var contest = Contest(Sea(shoals.stock(seed, 100_000, depth: depth)), depth: depth)
  contest.start()
  contest
}

// The gulps of a contest in which the player and Snap each took one.
pub fn scoring(yours: Int, snaps: Int) -> List<Gulp> {
  [(Contestant.you, yours), (Contestant.snap, snaps)].map(((eater, score)) => Gulp {
    eater,
    mouth: Mouth { center: Vector {}, radius: 20 },
    haul: Haul { food: max(score, 0) + 100, junk: max(-score, 0), water: 100 },
  })
}
