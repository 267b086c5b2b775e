// The dive that's on the page. From top to bottom, this file follows its one try at a depth.
import page
import ./address
import ./logbook
import ./records
import ./rules/bookmark { Bookmark }
import ./rules/depth { Depth }
import ./rules/dive { Dive }
import ./rules/sea { Gulp }
import ./session

pub var dive = Dive.at_address(address.seed(), address.depth(), logbook.kept)

// The kept dive, unless it's the one that's on the page.
pub live to_resume: Bookmark? = if logbook.kept == @dive.bookmark { none } else { logbook.kept }

pub fn begin_at(depth: Depth) { @dive = Dive(depth) }
pub fn resume(kept: Bookmark) { @dive = Dive.resumed(kept) }

// While it waits for the start, another tab may use its try or replace it. The results still show a
// dive that has lapsed, since it's only the next try that has gone.
task give_up_if_lapsed {
  run while session.screen is :welcome and @dive.has_lapsed(logbook.kept)

  @dive = @dive.given_up()
}

// Call this at the start. If the try has gone, the contest is practice.
pub fn use_try() {
  taken = if @dive.bookmark is some(mark) and logbook.use_up(mark) { mark } else { none }
  @dive = @dive.started(taken)
}

// Leaving during the contest ends the dive, even if the browser keeps the page for Back.
task give_up_on_leaving {
  run while session.screen is :contest and @dive.finish() is none

  await Window.wait_for(["pagehide"])
  @dive = @dive.given_up()
}

pub fn ring_bell(gulps: [Gulp]) { @dive.ring_bell(gulps) }

// At the bell the scores are final, though the last gulps may still have to be swallowed. A pass
// earns a try at the next depth.
task save_at_bell {
  run while @dive.finish() is not none

  records.update(@dive)
  marked = @dive.bookmarked(session.round.seed, page.uuid())
  if marked.bookmark is some(mark) and logbook.keep(mark) { @dive = marked }
}

// Returns false if there's no depth on offer.
pub fn go_deeper() -> Bool { @dive.go_deeper() }
