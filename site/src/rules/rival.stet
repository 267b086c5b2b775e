// A rival's mind. It's given its own eel, the time and some sightings, and never the player's eel,
// the filter or an animal's traits.
import ./animal { Motion }
import ./contest { contest_ms, gulps_each, longest_step_ms }
import ./eel { Eel, Orders, digest_ms }
import ./lookout { Stream }
import ./vector { Vector }

// The radius of a gulp. A much smaller one would be a slip, and a bigger would make a rival late.
type Bite = Int where 50 <= it <= 120

// `patience` is how many seconds of a clear stream make it charge. If no stream tempts it, it gulps
// what it can find near its `home` every `hunger_ms`.
pub data Temper { home: Vector, patience: F64, bite: Bite, hunger_ms: Int }

// `hunch` is where it thinks that the animals are going, and `suspicion`, from 0 to 1, is how sure
// it is.
pub data Rival {
  temper: Temper,
  hunch: Vector = Vector {},
  suspicion: F64 = 0.0,
  is_charging: Bool = false,
}

// What a rival knows about itself and the clock.
pub data Situation { eel: Eel, gulps_taken: Int, can_gulp: Bool, played_ms: Int, seconds: F64 }

const seconds_to_forget = 4.0

// This just covers one lively patch, and leaves out the junk next door.
const foraging_bite = 58

// If a stream's focus gets this far from a rival's hunch, the rival is losing the trail.
const trail_width = 150.0

// The widest bite takes 1,200 ms to open, which can run a step over, and one more step to snap.
const longest_bite_ms = 1200 + 2 * longest_step_ms
const longest_swallow_ms = digest_ms + longest_step_ms

pub fn Rival.decide(edit self, situation: Situation, sightings: [Motion]) -> Orders {
  eel = situation.eel
  if eel.jaw is :digesting(_) or not situation.can_gulp {
    self = Rival { temper: @temper }
    return prowl(@temper.home, situation.played_ms)
  }

  stream = lookout.find_stream(sightings)
  @ponder(stream, situation.seconds)
  if eel.open_mouth() is some(mouth) {
    bite = if @is_charging { @temper.bite } else { foraging_bite }
    return Orders { grip: if mouth.radius < bite { :held } else { :released } }
  }

  if situation.is_last_chance() { return Orders { grip: :held } }
  if @is_charging { return pounce(eel, @hunch, stream?.has_gathered else false) }

  patch = lookout.liveliest_patch(sightings, @temper.home)
  if situation.played_ms >= (situation.gulps_taken + 1) * @temper.hunger_ms {
    return pounce(eel, patch, true)
  }

  prowl(patch, situation.played_ms)
}

// Whether waiting for one more step could leave a gulp unspent at the bell.
fn Situation.is_last_chance(self) -> Bool {
  left = gulps_each - @gulps_taken
  needed_ms = left * longest_bite_ms + (left - 1) * longest_swallow_ms
  @played_ms + longest_step_ms + needed_ms > contest_ms
}

fn prowl(spot: Vector, played_ms: Int) -> Orders {
  Orders { target: spot + Vector.at_angle(F64(played_ms) / 1800.0) * 110.0 }
}

fn pounce(eel: Eel, spot: Vector, is_ripe: Bool) -> Orders {
  has_arrived = eel.position.distance_to(spot) < 25.0
  Orders { target: spot, grip: if has_arrived and is_ripe { :held } else { :released } }
}

// Suspicion grows for as long as a stream keeps pointing at one place, and otherwise fades.
fn Rival.ponder(edit self, stream: Stream?, seconds: F64) {
  var change = -seconds / seconds_to_forget
  if stream is some(seen) {
    @hunch = @hunch.toward(seen.focus, if @suspicion == 0.0 { 1.0 } else { seconds * 0.7 })
    if @hunch.distance_to(seen.focus) < trail_width {
      change = seconds * seen.clarity / @temper.patience
    }
  }

  @suspicion = (@suspicion + change).clamp(0.0, 1.0)
  @is_charging = @suspicion >= (if @is_charging { 0.7 } else { 1.0 })
}
