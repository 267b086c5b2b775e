// The contest that's on the page.
import page
import router
import storage
import ./explorer
import ./frames
import ./input
import ./lamp
import ./logbook
import ./rules/bookmark { Bookmark }
import ./rules/depth { Depth }
import ./rules/dive { Dive }
import ./rules/filter { Filter }
import ./rules/mimicry { Mimicry, filter_around }
import ./rules/sea { Gulp }
import ./rules/species { Species }
import ./rules/standings
import ./speaker
import ./viewport

pub type Screen = welcome | contest | aftermath

// A new `number` tells the frame loop to stock a new sea.
pub data Round { seed: Int, number: Int = 1, is_started: Bool = false, is_skipping: Bool = false }

pub var round = Round { seed: seed_in_address() else random_seed() }

pub var descent =
  Dive.at_address(seed_in_address(), Depth.numbered(router.query("depth")), logbook.kept)

pub var is_paused = false

pub live screen: Screen = if frames.now.is_frozen() {
  :aftermath
} else if @round.is_started {
  :contest
} else {
  :welcome
}

pub live disguises = Mimicry.of(@round.seed, @descent.depth)
pub live best_total = storage.slot<Int?>("best-total", none)
pub live best_dive = storage.slot<Int?>("best-dive", none)

// The kept dive, unless it's the one that's on the page.
pub live dive_to_resume: Bookmark? = if logbook.kept == @descent.bookmark {
  none
} else {
  logbook.kept
}

// What a species' button lights in this sea.
pub fn filter_for(kind: Species) -> Filter { filter_around(kind, @disguises) }

fn seed_in_address() -> Int? { router.query("sea")?.to_int() }
fn random_seed() -> Int { 1 + Random.below(99_999) }

fn reset_controls() {
  input.reset()
  lamp.open_wide()
  viewport.zoom_by(0.0)
}

pub fn start() {
  taken = if @descent.bookmark is some(mark) and logbook.use_up(mark) { mark } else { none }
  @descent = @descent.started(taken)
  reset_controls()
  input.ignore_second_tap()
  speaker.wake()
  name_sea_in_address()
  @round.is_started = true
}

fn name_sea_in_address() {
  if @descent.depth is :twilight {
    router.replace("?sea={@round.seed}")
  } else {
    router.replace("?sea={@round.seed}&depth={@descent.depth.number}")
  }
}

pub fn pause() {
  input.cancel()
  @is_paused = true
}

pub fn carry_on() {
  input.ignore_second_tap()
  @is_paused = false
}

pub fn skip_to_bell() { @round.is_skipping = true }
pub fn play_again() { play(@round.seed, @descent.depth) }
pub fn play_new_sea() { play(random_seed(), :twilight) }

fn play(seed: Int, depth: Depth) {
  @descent = Dive(depth)
  restock(seed)
  start()
}

pub fn ring_bell(gulps: [Gulp]) { @descent.ring_bell(gulps) }

pub fn dive_deeper() {
  if @descent.go_deeper() { wait_for_start(@round.seed) }
}

pub fn resume_dive() {
  kept = @dive_to_resume else return
  @descent = Dive.resumed(kept)
  wait_for_start(kept.seed)
}

fn wait_for_start(seed: Int) {
  restock(seed)
  reset_controls()
  name_sea_in_address()
}

fn restock(seed: Int) {
  @round = Round { seed, number: @round.number + 1 }
  frames.reset()
  explorer.reset()
}

// The results still show a dive that has lapsed, since it's only the next try that has gone.
task give_up_lapsed_dive {
  run while @screen is :welcome and @descent.has_lapsed(logbook.kept)

  @descent = Dive(@descent.depth)
}

// Leaving during a contest ends the dive, even if the browser keeps the page for Back.
task end_dive_on_leaving {
  run while @screen is :contest and @descent.finish() is none

  await Window.wait_for(["pagehide"])
  @descent = Dive(@descent.depth)
}

task wrap_up {
  run while @screen is :aftermath

  reset_controls()
}

// At the bell the scores are final, though the last gulps may still have to be swallowed.
task keep_records {
  run while @descent.finish() is not none

  (total, so_far) = (standings.total_of(frames.now.gulps, :you), @descent)
  @best_total.change(it => it = max(it else total, total))
  @best_dive.change(it => it = so_far.best_with(it))
  marked = so_far.bookmarked(@round.seed, page.uuid())
  if marked.bookmark is some(mark) and logbook.keep(mark) { @descent = marked }
  if so_far.is_complete() { speaker.play(:fanfare) }
}
