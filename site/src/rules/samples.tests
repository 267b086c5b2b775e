// The animals, contests and gulps that the rules' tests share.
import ./animal { Motion, Traits }
import ./contest { Contest }
import ./contestant { Contestant }
import ./depth { Depth }
import ./eel { Grip, Orders }
import ./filter { Filter }
import ./mouth { Haul, Mouth, Radius }
import ./sea { Gulp, Sea }
import ./shoals
import ./vector { Vector }

// Any place in the sea, for a test's parameters.
pub type Across = Int where -720 <= it <= 720
pub type Down = Int where -540 <= it <= 540

// Worth 11 points.
pub const shrimp = Traits { species: :shrimp, size: 50, glow: 20, richness: 80 }

// Costs 4 points.
pub const salp = Traits { species: :salp, size: 24, glow: 10, richness: 5 }

pub fn placed(traits: Traits, x: F64, y: F64) -> (Traits, Motion) {
  (traits, Motion { position: Vector(x, y) })
}

// A contest in one of the page's own seas, which has just begun.
pub fn started_in(seed: Int, depth: Depth = :twilight) -> Contest {
  var contest = Contest(Sea(shoals.stock(seed, 100_000, depth: depth)), depth: depth)
  contest.start()
  contest
}

// Plays on in steps of 100 ms, with the player keeping still.
pub fn play_for(
  edit contest: Contest,
  ms: Int,
  grip: Grip = :released,
  filter: Filter = Filter {},
) {
  for _ in 0..ms / 100 { contest.advance(Orders { grip }, filter, 100) }
}

// Its seawater costs 100, whatever its radius.
pub fn gulp_by(eater: Contestant, food: Int = 0, junk: Int = 0, radius: Radius = 20) -> Gulp {
  Gulp { eater, mouth: Mouth { center: Vector {}, radius }, haul: Haul { food, junk, water: 100 } }
}

// The gulps of a contest in which the player and Snap each took one.
pub fn scoring(yours: Int, snaps: Int) -> List<Gulp> {
  [(Contestant.you, yours), (Contestant.snap, snaps)].map(((eater, score)) => {
    gulp_by(eater, food: max(score, 0) + 100, junk: max(-score, 0))
  })
}

// Animals on a circle round `focus`, which are all hurrying to it.
pub fn hurrying_to(focus: Vector, count: Size, radians_apart: F64 = 1.0) -> List<Motion> {
  List.filled_by(count, i => {
    outward = Vector.at_angle(F64(i) * radians_apart)
    Motion { position: focus + outward * 300.0, velocity: outward * -20.0 }
  })
}
