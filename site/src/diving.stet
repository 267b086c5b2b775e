// The dive that's on the page. From top to bottom, this file follows its one try at a depth.
import json
import page
import ./address
import ./records
import ./remembered
import ./rules/depth { Depth }
import ./rules/dive { Dive }
import ./rules/remembered_dive { RememberedDive }
import ./rules/sea { Gulp }
import ./session

pub var dive = Dive.at_address(address.seed(), address.depth(), remembered.dive)

// The remembered dive, unless it's the one that's on the page.
pub live to_resume: RememberedDive? = if remembered.dive == @dive.remembered {
  none
} else {
  remembered.dive
}

pub fn begin_at(depth: Depth) { @dive = Dive(depth) }
pub fn resume(offered: RememberedDive) { @dive = Dive.resumed(offered) }

// While it waits for the start, another tab may use its try or replace it. The results still show a
// dive that has lapsed, since it's only the next try that has gone.
task give_up_if_lapsed {
  run while session.screen is :welcome and @dive.has_lapsed(remembered.dive)

  @dive = @dive.given_up()
}

// Call this at the start. If the try has gone, the contest is practice.
pub fn use_try() { @dive = after_start(@dive) }

// A claim can't read a var, so this and `after_bell` are handed the dive.
fn after_start(waiting: Dive) -> Dive {
  // Practice leaves the remembered dive alone, and a dive removes only its own.
  claim if waiting.is_practice() or waiting.remembered is none { Storage.set never called }
  claim before Storage.set(_, _, _) {
    last Storage.get(key: "dive") returned some(text)
      and json.try_decode<RememberedDive>(text) == waiting.remembered
  }

  is_taken = waiting.remembered is some(own) and remembered.use_up(own)
  if is_taken { waiting.started(waiting.remembered) } else { waiting.started(none) }
}

// Leaving during the contest ends the dive, even if the browser keeps the page for Back.
task give_up_on_leaving {
  run while session.screen is :contest and @dive.finish() is none

  await Window.wait_for(["pagehide"])
  @dive = @dive.given_up()
}

pub fn ring_bell(gulps: [Gulp]) { @dive.ring_bell(gulps) }

// At the bell the scores are final, though the last gulps may still have to be swallowed. A pass
// earns a try at the next depth.
task save_at_bell {
  run while @dive.finish() is not none

  records.update(@dive)
  @dive = after_bell(@dive, session.round.seed)
}

fn after_bell(played: Dive, seed: Int) -> Dive {
  // Practice leaves the remembered dive alone, and so does a dive that's over or complete.
  claim if played.is_practice() { Storage.set never called }
  claim if played.finish() is not none and played.next_depth() is none { Storage.set never called }

  passed = played.as_remembered(seed, page.uuid())
  if passed.remembered is some(own) and remembered.save(own) { passed } else { played }
}

// Returns false if there's no depth on offer.
pub fn go_deeper() -> Bool { @dive.go_deeper() }
