// Animals for tests, whose worth is easy to add up by hand.
import ./animal { Motion, Traits }
import ./vector { Vector }

// Worth 11 points.
pub const shrimp = Traits { species: :shrimp, size: 50, glow: 20, richness: 80 }

// Costs 4 points.
pub const salp = Traits { species: :salp, size: 24, glow: 10, richness: 5 }

pub fn placed(traits: Traits, x: F64, y: F64) -> (Traits, Motion) {
  (traits, Motion { position: Vector(x, y) })
}
