// Puts one frame together on the canvas.
import browser
import ../camera { Camera }
import ../engine { Engine }
import ../rules/filter { Filter }
import ../rules/vector { Vector }
import ../scene { Scene }
import ./eels
import ./neon { Neon }
import ./shapes { Pen }
import ./snow

pub type Picture { canvas: HTMLCanvasElement, pen: Pen, glow: Neon }

pub fn Picture.on(canvas: HTMLCanvasElement) -> Picture {
  pen = canvas.get_context("2d", alpha: false) else panic("a new canvas has a 2D context")
  Picture { canvas, pen, glow: Neon() }
}

// Gives the canvas as many pixels as it covers, and returns its size in CSS pixels, which are what
// the pen then draws in.
pub fn Picture.fit(self) -> Vector {
  frame = Vector(F64(max(@canvas.client_width, 1)), F64(max(@canvas.client_height, 1)))
  (width, height) = ((frame.x * pixel_ratio()).ceil(), (frame.y * pixel_ratio()).ceil())
  if F64(@canvas.width) != width { @canvas.width = width }
  if F64(@canvas.height) != height { @canvas.height = height }
  @pen.set_transform(width / frame.x, 0, 0, height / frame.y, 0, 0)
  frame
}

fn pixel_ratio() -> F64 { min(window.device_pixel_ratio, 2.0) }

pub fn Picture.draw_animals(edit self, engine: Engine, filter: Filter, camera: Camera) {
  size = neon.film_size(camera.frame, pixel_ratio())
  @glow.draw(@pen, camera.frame, engine.pixels(filter, Camera { ..camera, frame: size }), size)
}

pub fn Picture.draw_scene(self, scene: Scene, camera: Camera) {
  snow.draw(@pen, camera.frame, scene.clock())
  for entrant in reverse scene.entrants { eels.draw(@pen, camera, entrant, scene.clock()) }
}
