import ./species { Level, Species }
import ./vector { Vector }

// What an animal is. None of it changes in the animal's life.
pub data Traits { species: Species, size: Level, glow: Level, richness: Level }

// Where an animal is, and how it's moving.
pub data Motion { position: Vector, velocity: Vector = Vector {} }

// An eaten animal remembers which of the contest's gulps took it.
pub type Fate = swimming | eaten(gulp: Size)

pub data Animal { traits: Traits, motion: Motion, fate: Fate = :swimming }

pub fn Animal.is_swimming(self) -> Bool { @fate is :swimming }

// The points for eating it. Bigger, richer food is worth more.
pub fn Traits.food(self) -> Size {
  claim (result > 0) == @species.is_food
  claim if @species.is_food { 400 * (result - 1) <= @size * @richness < 400 * result }

  if @species.is_food { 1 + Int(@size) * Int(@richness) / 400 } else { 0 }
}

// The points that eating it costs. Bigger junk costs more, however rich it is.
pub fn Traits.junk(self) -> Size {
  claim (result > 0) == not @species.is_food
  claim if not @species.is_food { 8 * (result - 1) <= @size < 8 * result }

  if @species.is_food { 0 } else { 1 + Int(@size) / 8 }
}

// A player who filters for bigger or richer food is never worse off for it, and glow is only a
// clue.
pub proof fn bigger_and_richer_never_counts_for_less(lesser: Traits, greater: Traits) {
  require lesser.species.is_food == greater.species.is_food
  require lesser.size <= greater.size and lesser.richness <= greater.richness

  claim lesser.food() <= greater.food() and lesser.junk() <= greater.junk()
}

expect Traits { species: :shrimp, size: 50, glow: 20, richness: 80 }.food() == 11
expect Traits { species: :jelly, size: 80, glow: 70, richness: 30 }.junk() == 11
