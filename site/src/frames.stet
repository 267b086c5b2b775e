// The frame loop, which moves the contest on and draws it, and what it last saw.
import browser
import ./commentary
import ./cues
import ./diving
import ./draw/picture { Picture }
import ./engine { Engine }
import ./explorer
import ./input
import ./lamp
import ./rules/census { Census }
import ./rules/dive { Dive }
import ./rules/filter { Filter }
import ./scene { Scene }
import ./session
import ./speaker
import ./tag
import ./viewport

// A hidden tab gets no frames, so a longer gap than this counts as a pause.
const longest_frame_ms = 250

const skipping_speed = 8
const longest_skip_ms = 1000

type FrameMs = Int where 0 <= it <= longest_frame_ms

pub var now = Scene.opening()
pub var counts = Census {}

var hidden_in_last_gulp = 0

// The counts change only with the filter or the number of gulps.
var counted_for: (Filter, Size)? = none

pub live gulps_left = @now.gulps_left(:you)
pub live remark = commentary.remark_on(@now, @counts, @hidden_in_last_gulp)

// Forgets the last contest at once, since the next one's first frame is yet to come.
pub fn reset() {
  @now = Scene.opening()
  @counted_for = none
}

// The engine is a local and not a var, since a var is copied whenever it's changed.
pub fn run(canvas: HTMLCanvasElement) {
  // The contest never moves on twice without being drawn in between.
  claim before Engine.advance(_, _, _, _) {
    after Engine.advance returned _ { Picture.draw_animals called and Picture.draw_scene called }
  }

  var picture = Picture.on(canvas)
  loop {
    number = session.round.number
    var engine = Engine(session.round.seed, diving.dive.depth)
    var last_frame = await next_frame_ms()
    loop {
      frame = await next_frame_ms()
      if session.round.number != number { break }
      ms = if session.is_paused { 0 } else { (frame - last_frame).clamp(0, longest_frame_ms) }
      last_frame = frame
      input.begin_frame(frame, @now.ms_left() - ms)
      run_frame(edit engine, edit picture, lamp.setting, ms)
    }
  }
}

fn next_frame_ms() -> Int { input.whole_ms(await Window.next_frame()) }

fn run_frame(edit engine: Engine, edit picture: Picture, filter: Filter, ms: FrameMs) {
  // One filter lures the animals, counts them and films them.
  claim before Engine.advance(_, _, lit, _) { lit == filter }
  claim before Engine.census(_, counted) { counted == filter }
  claim before Engine.pixels(_, filmed, _) { filmed == filter }

  // The eel gets the helm's orders as they were given.
  claim before Engine.advance(_, orders, _, _) {
    last input.next_orders returned given and identical(given, orders)
  }

  if @now.is_frozen() {
    explorer.update(engine, ms)
  } else {
    advance(edit engine, filter, ms, session.round.is_skipping)
  }

  recount(engine, filter)
  draw(edit picture, engine, filter, ms)
}

fn advance(edit engine: Engine, filter: Filter, ms: FrameMs, is_skipping: Bool) {
  // In a frame that's this short, every gulp is just as it was last drawn.
  claim before Engine.advance(_, _, _, asked) { asked <= 250 or is_skipping }

  // A dive is given the gulps of the contest that's being played, and only once that's over.
  claim before Dive.ring_bell(_, gulps) {
    last Engine.scene returned seen and seen.phase is :over and identical(gulps, seen.gulps)
  }

  if session.round.is_started { engine.start() }
  orders = input.next_orders(@now.player().position)
  engine.advance(
    orders,
    filter,
    if is_skipping { min(ms * skipping_speed, longest_skip_ms) } else { ms },
  )

  before = @now
  @now = engine.scene()
  if @now.phase is :over { diving.ring_bell(@now.gulps) }
  for cue in cues.between(before, @now) { speaker.play(cue) }
  for number in before.gulps.size..@now.gulps.size {
    if @now.gulps[number].eater is :you { @hidden_in_last_gulp = engine.hidden_in(number, filter) }
  }
}

fn recount(engine: Engine, filter: Filter) {
  if @counted_for == (filter, @now.gulps.size) { return }
  @counted_for = (filter, @now.gulps.size)
  @counts = engine.census(filter)
}

fn draw(edit picture: Picture, engine: Engine, filter: Filter, ms: Size) {
  viewport.glide(picture.fit(), @now.players_meal()?.mouth, F64(ms) / 1000.0)
  camera = viewport.shown
  picture.draw_animals(engine, @now, filter, camera, diving.dive.depth)
  picture.draw_scene(@now, camera, diving.dive.depth)
  if explorer.tried is some(tried) { picture.draw_hindsight(@now, tried, camera) }
  if input.destination is some(point) { picture.draw_destination(@now, point, camera) }
  if tag.pixel is some(pixel) { picture.draw_tag(engine, filter, pixel, camera) }
}
