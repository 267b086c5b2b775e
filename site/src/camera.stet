import ./rules/mouth { Mouth }
import ./rules/shoals { corner }
import ./rules/vector { Vector }

pub const closest_zoom = 48.0

// `frame` is the picture's size in pixels, and `center` is the point of the sea in its middle. At a
// zoom of 1 the whole sea fits.
pub data Camera { frame: Vector, center: Vector = Vector {}, zoom: F64 = 1.0 }

// How many pixels there are to a unit of the sea.
pub fn Camera.scale(self) -> F64 { min(@frame.x / corner.x, @frame.y / corner.y) / 2.0 * @zoom }

// Whether it's close enough to tell one animal from another.
pub fn Camera.is_up_close(self) -> Bool { @scale() >= 5.0 }

pub fn Camera.to_screen(self, point: Vector) -> Vector {
  (point - @center) * @scale() + @frame / 2.0
}

pub fn Camera.to_sea(self, pixel: Vector) -> Vector { (pixel - @frame / 2.0) / @scale() + @center }

pub fn Camera.shows(self, pixel: Vector) -> Bool {
  0.0 <= pixel.x <= @frame.x and 0.0 <= pixel.y <= @frame.y
}

pub fn Camera.kept_inside(self, pixel: Vector, margin: Vector) -> Vector {
  far = @frame - margin
  Vector(max(min(pixel.x, far.x), margin.x), max(min(pixel.y, far.y), margin.y))
}

// The further out the camera is, the nearer it has to stay to the middle of the sea.
pub fn Camera.aimed_at(self, point: Vector, wanted_zoom: F64) -> Camera {
  zoom = wanted_zoom.clamp(1.0, closest_zoom)
  limit = corner * min(zoom - 1.0, 1.0)
  Camera {
    frame: @frame,
    center: Vector(point.x.clamp(-limit.x, limit.x), point.y.clamp(-limit.y, limit.y)),
    zoom,
  }
}

// A close-up of a mouth, with room round it for its labels.
pub fn Camera.framing(self, mouth: Mouth) -> Camera {
  wanted_scale = 0.29 * min(@frame.x, @frame.y) / F64(mouth.radius)
  zoom = (@zoom * wanted_scale / @scale()).clamp(1.0, closest_zoom)
  Camera { frame: @frame, center: mouth.center, zoom }
}

// Follows a gesture that has moved by `shift` to `pixel`, and has grown by `factor`.
pub fn Camera.moved(self, pixel: Vector, shift: Vector, factor: F64) -> Camera {
  zoomed = @aimed_at(@center, @zoom * factor)
  @aimed_at(zoomed.center + @to_sea(pixel - shift) - zoomed.to_sea(pixel), zoomed.zoom)
}

// This blends the width that's in view, and not the zoom, so the point that's zoomed on holds
// still.
pub fn Camera.toward(self, goal: Camera, fraction: F64) -> Camera {
  has_arrived = @center.distance_to(goal.center) * @scale() < 0.1 and @zoom.is_near(goal.zoom, 1e-4)
  if has_arrived { return goal }

  zoom = 1.0 / ((1.0 - fraction) / @zoom + fraction / goal.zoom)
  Camera { frame: goal.frame, center: @center.toward(goal.center, fraction), zoom }
}
