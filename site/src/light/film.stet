// A picture that light adds up on. A canvas can't draw a hundred thousand shapes on every frame, so
// the animals are drawn here, and the canvas is handed the pixels.
import ../colors { Color }
import ../rules/vector { Vector }

// Each pixel's bytes are red, green, blue and alpha, from the lowest up, as a canvas has them.
pub data Film { width: u16, height: u16, pixels: List<u32> }

pub const black: u32 = 0xff00_0000

pub fn Film.new(width: u16, height: u16) -> Film {
  Film { width, height, pixels: List.filled(Int(width) * height, black) }
}

// Adds a point of light. It's shared among the four nearest pixels, so it glides as it moves.
pub inline fn Film.shine(edit self, at: Vector, color: Color, strength: F64) {
  if not (0.0 <= at.x < F64(@width) - 1.0 and 0.0 <= at.y < F64(@height) - 1.0) { return }

  // From here on, positions and amounts are in 256ths.
  x = (at.x * 256.0).to_int_clamped(0, 0xff_ffff)
  y = (at.y * 256.0).to_int_clamped(0, 0xff_ffff)
  amount = (strength * 256.0).to_int_clamped(0, 1024)
  lower = (amount * (y & 255)) >> 8
  index = (y >> 8) * @width + (x >> 8)
  @shine_on_pair(index, x & 255, color, amount - lower)
  @shine_on_pair(index + @width, x & 255, color, lower)
}

inline fn Film.shine_on_pair(edit self, index: Int, rightward: Int, color: Color, amount: Int) {
  right = (amount * rightward) >> 8
  @pixels[index] = brightened(@pixels[index], color, amount - right)
  @pixels[index + 1] = brightened(@pixels[index + 1], color, right)
}

// Red and blue are added in one go, with a spare byte above each to catch its overflow.
inline fn brightened(pixel: u32, color: Color, amount: Int) -> u32 {
  weight = u32.wrap(min(amount, 256))
  red_and_blue = u32(color.red) | (u32(color.blue) << 16)
  outer = (pixel & 0xff_00ff) + (((red_and_blue *% weight) >> 8) & 0xff_00ff)
  green = ((pixel >> 8) & 0xff) + ((u32(color.green) *% weight) >> 8)
  overflow = (outer >> 8) & 0x1_0001
  black | ((outer | (overflow * 255)) & 0xff_00ff) | (min(green, 255) << 8)
}
