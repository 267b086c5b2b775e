// The contest that's on the page, and the frame loop that moves it on and draws it.
import browser
import router
import ./commentary
import ./draw/picture { Picture }
import ./engine { Engine }
import ./input
import ./lamp
import ./rules/census { Census }
import ./rules/filter { Filter }
import ./scene { Scene }
import ./viewport

// A hidden tab gets no frames, so a longer gap than this counts as a pause.
const longest_frame_ms = 250

pub var seed = router.query("sea")?.to_int() else random_seed()
pub var now = Scene.opening()
pub var counts = Census {}
pub live phase = @now.phase
pub live gulps_left = @now.gulps_left(:you)
pub live remark = commentary.remark_on(@now, @counts, @hidden_in_last_gulp)

var is_started = false
var hidden_in_last_gulp = 0

// The counts change only with the filter or the number of gulps.
var counted_for: (Filter, Size)? = none

fn random_seed() -> Int { 1 + Random.below(9999) }

pub fn start() {
  input.reset()
  viewport.zoom_by(0.0)
  @is_started = true
}

// The engine is a local and not a var, since a var is copied whenever it's changed.
pub fn run(canvas: HTMLCanvasElement) {
  var picture = Picture.on(canvas), engine = Engine(@seed)
  var last_frame = await next_frame_ms()
  loop {
    frame = await next_frame_ms()
    ms = (frame - last_frame).clamp(0, longest_frame_ms)
    last_frame = frame
    advance(edit engine, ms)
    recount(engine)
    viewport.glide(picture.fit(), @now.players_meal()?.mouth, F64(ms) / 1000.0)
    draw(edit picture, engine)
  }
}

fn next_frame_ms() -> Int { (await Window.next_frame()).round().to_int_clamped() }

fn advance(edit engine: Engine, ms: Size) {
  if @is_started { engine.start() }
  engine.advance(input.next_orders(@now.player().position, ms), lamp.setting, ms)
  earlier_gulps = @now.gulps.size
  @now = engine.scene()
  for number in earlier_gulps..@now.gulps.size {
    if @now.gulps[number].eater is :you {
      @hidden_in_last_gulp = engine.hidden_in(number, lamp.setting)
    }
  }
}

fn recount(engine: Engine) {
  if @counted_for == (lamp.setting, @now.gulps.size) { return }
  @counted_for = (lamp.setting, @now.gulps.size)
  @counts = engine.census(lamp.setting)
}

fn draw(edit picture: Picture, engine: Engine) {
  picture.draw_animals(engine, lamp.setting, viewport.shown)
  picture.draw_scene(@now, viewport.shown)
}
