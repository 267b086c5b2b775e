// The contest that's on the page, and the frame loop that moves it on and draws it.
import browser
import page
import router
import storage
import ./commentary
import ./cues
import ./draw/picture { Picture }
import ./engine { Engine }
import ./explorer
import ./input
import ./lamp
import ./logbook
import ./rules/bookmark { Bookmark }
import ./rules/census { Census }
import ./rules/depth { Depth }
import ./rules/dive { Dive }
import ./rules/filter { Filter }
import ./rules/mimicry { Mimicry, filter_around }
import ./rules/species { Species }
import ./rules/standings
import ./scene { Scene }
import ./speaker
import ./viewport

// A hidden tab gets no frames, so a longer gap than this counts as a pause.
const longest_frame_ms = 250

const skipping_speed = 8
const longest_skip_ms = 1000

type FrameMs = Int where 0 <= it <= longest_frame_ms
pub type Screen = welcome | contest | aftermath

// A new `number` tells the frame loop to stock a new sea.
pub data Round { seed: Int, number: Int = 1, is_started: Bool = false, is_skipping: Bool = false }

pub var round = Round { seed: seed_in_address() else random_seed() }

pub var descent =
  Dive.at_address(seed_in_address(), Depth.numbered(router.query("depth")), logbook.kept)

pub var now = Scene.opening()
pub var counts = Census {}
pub var is_paused = false

var hidden_in_last_gulp = 0

// The counts change only with the filter or the number of gulps.
var counted_for: (Filter, Size)? = none

pub live screen: Screen = if @now.is_frozen() {
  :aftermath
} else if @round.is_started {
  :contest
} else {
  :welcome
}

pub live disguises = Mimicry.of(@round.seed, @descent.depth)
pub live gulps_left = @now.gulps_left(:you)
pub live remark = commentary.remark_on(@now, @counts, @hidden_in_last_gulp)
pub live best_total = storage.slot<Int?>("best-total", none)
pub live best_dive = storage.slot<Int?>("best-dive", none)

// The kept dive, unless it's the one that's on the page.
pub live dive_to_resume: Bookmark? = if logbook.kept == @descent.bookmark {
  none
} else {
  logbook.kept
}

// What a species' button lights in this sea.
pub fn filter_for(kind: Species) -> Filter { filter_around(kind, @disguises) }

fn seed_in_address() -> Int? { router.query("sea")?.to_int() }
fn random_seed() -> Int { 1 + Random.below(99_999) }

fn reset_controls() {
  input.reset()
  lamp.open_wide()
  viewport.zoom_by(0.0)
}

pub fn start() {
  taken = if @descent.bookmark is some(mark) and logbook.use_up(mark) { mark } else { none }
  @descent = @descent.started(taken)
  reset_controls()
  input.ignore_second_tap()
  speaker.wake()
  name_sea_in_address()
  @round.is_started = true
}

fn name_sea_in_address() {
  if @descent.depth is :twilight {
    router.replace("?sea={@round.seed}")
  } else {
    router.replace("?sea={@round.seed}&depth={@descent.depth.number}")
  }
}

pub fn pause() {
  input.cancel()
  @is_paused = true
}

pub fn carry_on() {
  input.ignore_second_tap()
  @is_paused = false
}

pub fn skip_to_bell() { @round.is_skipping = true }
pub fn play_again() { play(@round.seed, @descent.depth) }
pub fn play_new_sea() { play(random_seed(), :twilight) }

fn play(seed: Int, depth: Depth) {
  @descent = Dive(depth)
  restock(seed)
  start()
}

pub fn dive_deeper() {
  if @descent.go_deeper() { wait_for_start(@round.seed) }
}

pub fn resume_dive() {
  kept = @dive_to_resume else return
  @descent = Dive.resumed(kept)
  wait_for_start(kept.seed)
}

fn wait_for_start(seed: Int) {
  restock(seed)
  reset_controls()
  name_sea_in_address()
}

fn restock(seed: Int) {
  @round = Round { seed, number: @round.number + 1 }
  @now = Scene.opening()
  @counted_for = none
  explorer.reset()
}

// The results still show a dive that has lapsed, since it's only the next try that has gone.
task give_up_lapsed_dive {
  run while @screen is :welcome and @descent.has_lapsed(logbook.kept)

  @descent = Dive(@descent.depth)
}

// Leaving during a contest ends the dive, even if the browser keeps the page for Back.
task end_dive_on_leaving {
  run while @screen is :contest and @descent.finish() is none

  await Window.wait_for(["pagehide"])
  @descent = Dive(@descent.depth)
}

task wrap_up {
  run while @screen is :aftermath

  reset_controls()
}

// At the bell the scores are final, though the last gulps may still have to be swallowed.
task keep_records {
  run while @descent.finish() is not none

  (total, so_far) = (standings.total_of(@now.gulps, :you), @descent)
  @best_total.change(it => it = max(it else total, total))
  @best_dive.change(it => it = so_far.best_with(it))
  marked = so_far.bookmarked(@round.seed, page.uuid())
  if marked.bookmark is some(mark) and logbook.keep(mark) { @descent = marked }
  if so_far.is_complete() { speaker.play(:fanfare) }
}

// The engine is a local and not a var, since a var is copied whenever it's changed.
pub fn run(canvas: HTMLCanvasElement) {
  // The contest never moves on twice without being drawn in between.
  claim before Engine.advance(_, _, _, _) {
    after Engine.advance returned _ { Picture.draw_animals called and Picture.draw_scene called }
  }

  var picture = Picture.on(canvas)
  loop {
    number = @round.number
    var engine = Engine(@round.seed, @descent.depth), last_frame = await next_frame_ms()
    loop {
      frame = await next_frame_ms()
      if @round.number != number { break }
      ms = if @is_paused { 0 } else { (frame - last_frame).clamp(0, longest_frame_ms) }
      last_frame = frame
      input.begin_frame(frame, @now.ms_left() - ms)
      run_frame(edit engine, edit picture, lamp.setting, ms)
    }
  }
}

fn next_frame_ms() -> Int { input.whole_ms(await Window.next_frame()) }

fn run_frame(edit engine: Engine, edit picture: Picture, filter: Filter, ms: FrameMs) {
  // One filter lures the animals, counts them and films them.
  claim before Engine.advance(_, _, lit, _) { lit == filter }
  claim before Engine.census(_, counted) { counted == filter }
  claim before Engine.pixels(_, filmed, _) { filmed == filter }

  // The eel gets the helm's orders as they were given.
  claim before Engine.advance(_, orders, _, _) {
    last input.next_orders returned given and identical(given, orders)
  }

  if @now.is_frozen() {
    explorer.update(engine, ms)
  } else {
    advance(edit engine, filter, ms, @round.is_skipping)
  }

  recount(engine, filter)
  draw(edit picture, engine, filter, ms)
}

fn advance(edit engine: Engine, filter: Filter, ms: FrameMs, is_skipping: Bool) {
  // In a frame that's this short, every gulp is just as it was last drawn.
  claim before Engine.advance(_, _, _, asked) { asked <= 250 or is_skipping }

  // A dive is given the gulps of the contest that's being played, and only once that's over.
  claim before Dive.ring_bell(_, gulps) {
    last Engine.scene returned seen and seen.phase is :over and identical(gulps, seen.gulps)
  }

  if @round.is_started { engine.start() }
  orders = input.next_orders(@now.player().position)
  engine.advance(
    orders,
    filter,
    if is_skipping { min(ms * skipping_speed, longest_skip_ms) } else { ms },
  )

  before = @now
  @now = engine.scene()
  if @now.phase is :over { @descent.ring_bell(@now.gulps) }
  for cue in cues.between(before, @now) { speaker.play(cue) }
  for number in before.gulps.size..@now.gulps.size {
    if @now.gulps[number].eater is :you { @hidden_in_last_gulp = engine.hidden_in(number, filter) }
  }
}

fn recount(engine: Engine, filter: Filter) {
  if @counted_for == (filter, @now.gulps.size) { return }
  @counted_for = (filter, @now.gulps.size)
  @counts = engine.census(filter)
}

fn draw(edit picture: Picture, engine: Engine, filter: Filter, ms: Size) {
  viewport.glide(picture.fit(), @now.players_meal()?.mouth, F64(ms) / 1000.0)
  camera = viewport.shown
  picture.draw_animals(engine, @now, filter, camera, @descent.depth)
  picture.draw_scene(@now, camera, @descent.depth)
  if explorer.tried is some(tried) { picture.draw_hindsight(@now, tried, camera) }
  if input.destination is some(point) { picture.draw_destination(@now, point, camera) }
  if input.hover is some(pixel) { picture.draw_tag(engine, filter, pixel, camera) }
}
