// Puts the film of the animals on the canvas, with a glow round whatever is bright.
import browser
import ../colors { Color }
import ../rules/vector { Vector }

// A larger film would cost too much of each frame, so on a big screen it's stretched.
const most_film_pixels = 1_000_000.0

type Layer { canvas: OffscreenCanvas, pen: OffscreenCanvasRenderingContext2D }

// The first layer holds the film, and each of the others is half the size of the one before.
// Shrinking a picture and stretching it again blurs it quickly in every browser. `image` is reused,
// since a new one would cost milliseconds.
pub type Neon { image: ImageData, layers: List<Layer> }

pub fn film_size(frame: Vector, pixel_ratio: F64) -> Vector {
  size = frame * min(pixel_ratio, (most_film_pixels / (frame.x * frame.y)).sqrt())
  Vector(size.x.ceil(), size.y.ceil())
}

pub fn Neon.new() -> Neon {
  var layers = List<Layer>()
  for _ in 0..6 {
    canvas = OffscreenCanvas(1, 1)
    pen = canvas.get_context("2d") else panic("a new canvas has a 2D context")
    layers.push(Layer { canvas, pen })
  }

  Neon { image: ImageData(1, 1), layers }
}

// Takes in a new film, and works out its glow.
pub fn Neon.load(edit self, pixels: [u8], size: Vector) {
  @resize(size)
  @image.data.update((edit bytes) => bytes.copy_from(pixels))
  @layers[0].pen.put_image_data(@image, 0, 0)
  for i in 1..@layers.size { @layers[i].cover_with(@layers[i - 1], :source_over) }
  for i in reverse 2..@layers.size - 1 { @layers[i].cover_with(@layers[i + 1], :lighter) }
}

// Covers the whole `frame`.
pub fn Neon.draw(self, pen: CanvasRenderingContext2D, frame: Vector, water: Color) {
  pen.save()
  pen.fill_style = water.css()
  pen.fill_rect(0, 0, frame.x, frame.y)
  pen.global_composite_operation = :lighter
  pen.draw_image(@layers[0].canvas, 0, 0, frame.x, frame.y)
  pen.global_alpha = 0.36
  pen.draw_image(@layers[2].canvas, 0, 0, frame.x, frame.y)
  pen.restore()
}

fn Neon.resize(edit self, size: Vector) {
  if Vector(F64(@image.width), F64(@image.height)) == size { return }
  @image = ImageData(size.x, size.y)
  for i, layer in @layers {
    layer.canvas.width = (size.x / F64(1 << i)).ceil()
    layer.canvas.height = (size.y / F64(1 << i)).ceil()
  }
}

fn Layer.cover_with(self, other: Layer, blend: GlobalCompositeOperation) {
  @pen.global_composite_operation = blend
  @pen.draw_image(other.canvas, 0, 0, @canvas.width, @canvas.height)
}
