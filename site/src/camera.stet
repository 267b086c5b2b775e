import ./rules/shoals { corner }
import ./rules/vector { Vector }

pub const closest_zoom = 48.0

// `frame` is the picture's size in pixels, and `center` is the point of the sea in its middle. At a
// zoom of 1 the whole sea fits.
pub data Camera { frame: Vector, center: Vector = Vector {}, zoom: F64 = 1.0 }

// How many pixels there are to a unit of the sea.
pub fn Camera.scale(self) -> F64 { min(@frame.x / corner.x, @frame.y / corner.y) / 2.0 * @zoom }

pub fn Camera.to_screen(self, point: Vector) -> Vector {
  (point - @center) * @scale() + @frame / 2.0
}

pub fn Camera.to_sea(self, pixel: Vector) -> Vector { (pixel - @frame / 2.0) / @scale() + @center }
