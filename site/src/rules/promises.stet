// The words that the claims of a contest and of the engine share. Each compares a contest with a
// later one. The page draws between frames, so `before` is what the player last saw.
import ./contest { Contest, StepMs, gulps_taken }
import ./contestant { Contestant }
import ./eel { Eel, Grip, Jaw }
import ./filter { Filter }
import ./mouth { Mouth }
import ./sea { Gulp, Sea, pull_in }
import ./swimming { Lamp, Step, next_motion }

// No animal appears, vanishes or turns into another, none comes back once it's eaten, and no gulp
// is rewritten or takes a second helping.
pub spec fn follows(before: Sea, after: Sea) -> Bool {
  after.animals.size == before.animals.size
    and (every id, animal in before.animals {
      after.animals[id].traits == animal.traits
        and (animal.fate is :swimming or identical(after.animals[id], animal))
        and (if after.animals[id].fate is :eaten(number) and number < before.gulps.size {
          animal.fate == :eaten(number)
        })
    })
    and after.gulps.size >= before.gulps.size
    and (every number, gulp in before.gulps { identical(after.gulps[number], gulp) })
}

// The minute waits for the start and then loses no time, and after it the sea is frozen.
pub spec fn kept_time(before: Contest, after: Contest, ms: Int) -> Bool {
  match before.phase {
    :waiting => after.phase is :waiting and identical(after.sea.gulps, before.sea.gulps)
    :playing =>
      after.phase is not :waiting and after.played_ms == min(before.played_ms + ms, 60_000)
    :over => after.phase is :over and identical(after.sea, before.sea)
  }
}

// What the player gets for keeping up one grip for `ms`.
pub spec fn obeyed_the_grip(before: Contest, after: Contest, grip: Grip, ms: Int) -> Bool {
  (was, now) = (before.entrants[0].eel.jaw, after.entrants[0].eel.jaw)
  spent = gulps_taken(after.sea.gulps, :you) - gulps_taken(before.sea.gulps, :you)
  is_ready = snaps(was, :released, false)
  match grip {
    :canceled => spent == 0 and now is not :inflating(_)
    :released if is_ready =>
      spent == 1 and now is not :inflating(_) and player_gulped_as_drawn(before, after)
    :released => spent == 0 and now is not :inflating(_)
    :held if after.phase is :over => spent == 1 or (spent == 0 and not is_ready)
    :held => spent == 0
      and (after.phase is :waiting
        or gulps_taken(before.sea.gulps, :you) == 3
        or swelled(was, now, ms))
  }
}

// The mouth has been open for `ms` longer, unless it was still swallowing.
pub spec fn swelled(before: Jaw, after: Jaw, ms: Int) -> Bool {
  match before {
    :shut => after is :inflating(now) and now == ms
    :inflating(held_ms) => after is :inflating(now) and now == held_ms + ms
    :digesting(_) => true
  }
}

// A mouth that has been open for a fifth of a second snaps if it's let go, or is held at the bell.
pub spec fn snaps(jaw: Jaw, grip: Grip, is_bell: Bool) -> Bool {
  :inflating(held_ms) = jaw else return false
  held_ms >= 200 and (grip is :released or (grip is :held and is_bell))
}

// No animal has moved.
pub spec fn stood_still(before: Sea, after: Sea) -> Bool {
  after.animals.size == before.animals.size
    and (every id, animal in before.animals { identical(after.animals[id].motion, animal.motion) })
}

// The next gulp is the player's. It has the outline that they saw, and takes just the animals that
// they could have seen inside it, so no rival gets any of those.
pub spec fn player_gulped_as_drawn(before: Contest, after: Contest) -> Bool {
  number = before.sea.gulps.size
  outline = before.entrants[0].eel.open_mouth() else return false
  gulp = after.sea.gulps.get(number) else return false
  gulp.eater is :you
    and identical(gulp.mouth, outline)
    and after.sea.animals.size == before.sea.animals.size
    and (every id, animal in before.sea.animals {
      (after.sea.animals[id].fate == :eaten(number))
        == (animal.fate is :swimming and outline.covers(animal.motion.position))
    })
}

// Each new gulp has the outline that its eel had, and nothing that was inside it gets away.
pub spec fn all_gulped_as_drawn(before: Contest, after: Contest) -> Bool {
  after.sea.animals.size == before.sea.animals.size
    and (every number in before.sea.gulps.size..after.sea.gulps.size {
      gulp = after.sea.gulps[number]
      identical(before.entrants[Int(gulp.eater)].eel.open_mouth(), some(gulp.mouth))
        and (every id, animal in before.sea.animals {
          if gulp.mouth.covers(animal.motion.position) {
            after.sea.animals[id].fate is not :swimming
          }
        })
    })
    and (every id, animal in before.sea.animals {
      after.sea.animals[id].fate is :swimming
        or identical(after.sea.animals[id].motion, animal.motion)
    })
}

// Each animal that's still swimming has taken one step, by the light of one lamp. That's at the
// player's eel and is set to `filter`, so where the rivals are makes no difference.
pub spec fn swam_by_players_lamp(
  before: Contest,
  after: Contest,
  filter: Filter,
  ms: StepMs,
) -> Bool {
  lamp = Lamp { position: after.entrants[0].eel.position, filter, pull: pull_in(after.sea, filter) }
  swam_by(lamp, before, after, ms)
}

pub spec fn swam_by(lamp: Lamp, before: Contest, after: Contest, ms: StepMs) -> Bool {
  step = Step { clock: F64(before.sea_ms) / 1000.0, length: F64(ms) / 1000.0 }
  after.sea.animals.size == before.sea.animals.size
    and (every id, animal in before.sea.animals {
      if after.sea.animals[id].fate is :swimming {
        identical(after.sea.animals[id].motion, next_motion(id, animal, lamp, step))
      }
    })
}

pub spec fn has_snapped(was: Eel, now: Eel) -> Bool {
  was.jaw is :inflating(_) and now.jaw is :digesting(_)
}

// One eel has had its turn. That changes no other eel, and changes the sea only by that eel's gulp.
pub spec fn took_turn(before: Contest, after: Contest, seat: Int, ms: StepMs) -> Bool {
  require 0 <= seat < 4

  (was, now) = (before.entrants[seat], after.entrants[seat])
  (after.phase, after.played_ms, after.sea_ms) == (before.phase, before.played_ms, before.sea_ms)
    and (every other in 0..4 {
      other == seat or identical(after.entrants[other], before.entrants[other])
    })
    and (before.played_ms + ms != 60_000 or now.eel.jaw is not :inflating(_))
    and follows(before.sea, after.sea)
    and stood_still(before.sea, after.sea)
    and if has_snapped(was.eel, now.eel) and was.eel.open_mouth() is some(mouth) {
      is_one_gulp(before.sea, after.sea, was.who, mouth)
    } else {
      identical(after.sea, before.sea)
    }
}

spec fn is_one_gulp(before: Sea, after: Sea, eater: Contestant, mouth: Mouth) -> Bool {
  gulp = Gulp { eater, mouth, haul: mouth.appraise(before.animals) }
  identical(after.gulps, before.gulps + [gulp])
    and after.animals.size == before.animals.size
    and (every id, animal in before.animals {
      after.animals[id].fate
        == if mouth.catches(animal) { :eaten(before.gulps.size) } else { animal.fate }
    })
}

pub spec fn is_latest_gulp(gulps: [Gulp], number: Size, who: Contestant) -> Bool {
  number < gulps.size
    and gulps[number].eater == who
    and (every later in number + 1..gulps.size { gulps[later].eater != who })
}
