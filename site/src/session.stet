// The frame loop, which moves the contest on and draws it.
import browser
import router
import ./draw/picture { Picture }
import ./engine { Engine }
import ./rules/eel { Orders }
import ./rules/filter { Filter }
import ./viewport

// A hidden tab gets no frames, so a longer gap than this counts as a pause.
const longest_frame_ms = 250

pub var seed = router.query("sea")?.to_int() else random_seed()

fn random_seed() -> Int { 1 + Random.below(9999) }

pub fn run(canvas: HTMLCanvasElement) {
  var picture = Picture.on(canvas)
  var engine = Engine(@seed)
  var last_frame = await next_frame_ms()
  loop {
    now = await next_frame_ms()
    ms = (now - last_frame).clamp(0, longest_frame_ms)
    engine.advance(Orders {}, Filter {}, ms)
    last_frame = now

    viewport.glide(picture.fit(), F64(ms) / 1000.0)
    picture.draw_animals(engine, Filter {}, viewport.shown)
    picture.draw_scene(engine.scene(), viewport.shown)
  }
}

fn next_frame_ms() -> Int { (await Window.next_frame()).round().to_int_clamped() }
