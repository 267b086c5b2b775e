// The frame loop, which moves the contest on and draws it.
import browser
import router
import ./camera { Camera }
import ./draw/neon { Neon }
import ./draw/snow
import ./engine { Engine }
import ./rules/eel { Orders }
import ./rules/filter { Filter }
import ./rules/vector { Vector }
import ./viewport

// A hidden tab gets no frames, so a longer gap than this counts as a pause.
const longest_frame_ms = 250

pub var seed = router.query("sea")?.to_int() else random_seed()

fn random_seed() -> Int { 1 + Random.below(9999) }

pub fn run(canvas: HTMLCanvasElement) {
  pen = canvas.get_context("2d", alpha: false) else return
  var glow = Neon()
  var engine = Engine(@seed)
  var last_frame = await next_frame_ms()
  loop {
    now = await next_frame_ms()
    ms = (now - last_frame).clamp(0, longest_frame_ms)
    engine.advance(Orders {}, Filter {}, ms)
    last_frame = now

    frame = fit(canvas, pen)
    viewport.glide(frame, F64(ms) / 1000.0)
    size = neon.film_size(frame, pixel_ratio())
    glow.draw(pen, frame, engine.pixels(Filter {}, Camera { ..viewport.shown, frame: size }), size)
    snow.draw(pen, frame, F64(now) / 1000.0)
  }
}

fn next_frame_ms() -> Int { (await Window.next_frame()).round().to_int_clamped() }

fn pixel_ratio() -> F64 { min(window.device_pixel_ratio, 2.0) }

// Gives the canvas as many pixels as it covers, and returns its size in CSS pixels, which are what
// the pen then draws in.
fn fit(canvas: HTMLCanvasElement, pen: CanvasRenderingContext2D) -> Vector {
  frame = Vector(F64(max(canvas.client_width, 1)), F64(max(canvas.client_height, 1)))
  (width, height) = ((frame.x * pixel_ratio()).ceil(), (frame.y * pixel_ratio()).ceil())
  if F64(canvas.width) != width { canvas.width = width }
  if F64(canvas.height) != height { canvas.height = height }
  pen.set_transform(width / frame.x, 0, 0, height / frame.y, 0, 0)
  frame
}
