// After the bell, the player moves a ghost of a mouth over the frozen sea. It eats nothing.
import ./engine { Engine }
import ./input
import ./rules/eel { within_sea }
import ./rules/hindsight { Mouthful }
import ./rules/mouth { Mouth, Radius }
import ./rules/vector { Vector }
import ./viewport

const first_ghost = Mouth { center: Vector {}, radius: 80 }

pub var ghost = first_ghost

// These are none until the first frame of the frozen sea.
pub var tried: Mouthful? = none
pub var best: Mouthful? = none

pub fn reset() { (@ghost, @tried, @best) = (first_ghost, none, none) }

pub fn resize(radius: Radius) { @ghost.radius = radius }

pub fn show_best() {
  found = @best else return
  input.reset()
  @ghost = found.mouth
  viewport.look_at(found.mouth)
}

// Call this on every frame of the frozen sea.
pub fn update(engine: Engine, ms: Int) {
  @ghost.center = within_sea(input.steer_ghost(@ghost.center, ms))
  if @best is none { @best = engine.best_mouthful() }
  if @tried?.mouth != @ghost {
    @tried = Mouthful { mouth: @ghost, haul: engine.appraise(@ghost) }
  }
}
