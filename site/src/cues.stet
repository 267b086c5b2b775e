// Works out what should be heard, from how the scene has changed since the last frame.
import ./rules/eel { deflate_at_ms }
import ./scene { Scene }

pub type Cue = puff(radius: Int) | snap | rival_snap | deflate | charge | tick | bell | fanfare

// An inflating mouth puffs each time that its radius grows by this much.
const radius_per_puff = 12

pub fn between(before: Scene, after: Scene) -> List<Cue> {
  var cues = List<Cue>()
  match (before.player().jaw, after.player().jaw) {
    (:inflating(was), :inflating(held)) => {
      radius = eel.radius_after(held)
      if radius / radius_per_puff > eel.radius_after(was) / radius_per_puff {
        cues.push(:puff(radius))
      }
    }
    (:digesting(was), :digesting(meal)) if was.ms < deflate_at_ms <= meal.ms => cues.push(:deflate)
    else => {}
  }

  for gulp in after.gulps[before.gulps.size..] {
    cues.push(if gulp.eater is :you { :snap } else { :rival_snap })
  }

  if after.chargers().size > before.chargers().size { cues.push(:charge) }
  if after.seconds_left() < before.seconds_left() <= 6 {
    cues.push(if after.seconds_left() == 0 { :bell } else { :tick })
  }

  cues
}
