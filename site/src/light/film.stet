// A picture that light adds up on. A canvas can't draw a hundred thousand shapes on every frame, so
// the animals are drawn here, and the canvas is handed the pixels.
import ../colors { Color }
import ../rules/vector { Vector }

// Each pixel's bytes are red, green, blue and alpha, as a canvas has them.
pub data Film { width: u16, height: u16, bytes: List<u8> }

const black: u32 = 0xff00_0000

pub fn Film.new(width: u16, height: u16) -> Film {
  row = List.filled_by(Int(width) * 4, i => if i % 4 == 3 { u8(255) } else { u8(0) })
  Film { width, height, bytes: row.repeat(height) }
}

pub inline fn Film.is_near(self, at: Vector, margin: F64) -> Bool {
  -margin < at.x < F64(@width) + margin and -margin < at.y < F64(@height) + margin
}

// Adds light to one pixel. At a `strength` of 1 or more, that's the whole of the color.
pub inline fn Film.spark(edit self, at: Vector, color: Color, strength: F64) {
  if not (0.0 <= at.x < F64(@width) and 0.0 <= at.y < F64(@height)) { return }
  @brighten(whole(at.y) * @width + whole(at.x), color, whole(strength * 256.0))
}

// Shares a point of light among the four nearest pixels. It's smoother than a spark, and slower.
pub inline fn Film.shine(edit self, at: Vector, color: Color, strength: F64) {
  if not (0.0 <= at.x < F64(@width) - 1.0 and 0.0 <= at.y < F64(@height) - 1.0) { return }

  // From here on, positions and amounts are in 256ths.
  (x, y, amount) = (whole(at.x * 256.0), whole(at.y * 256.0), whole(strength * 256.0))
  lower = (amount * (y & 255)) >> 8
  index = (y >> 8) * @width + (x >> 8)
  @brighten_pair(index, x & 255, color, amount - lower)
  @brighten_pair(index + @width, x & 255, color, lower)
}

inline fn whole(number: F64) -> Int { number.to_int_clamped(0, 0xff_ffff) }

inline fn Film.brighten_pair(edit self, index: Int, rightward: Int, color: Color, amount: Int) {
  right = (amount * rightward) >> 8
  @brighten(index, color, amount - right)
  @brighten(index + 1, color, right)
}

inline fn Film.brighten(edit self, index: Int, color: Color, amount: Int) {
  @bytes.store_le32(index * 4, brightened(@bytes.load_le32(index * 4), color, amount))
}

// Red and blue are added in one go, with a spare byte above each to catch its overflow.
inline fn brightened(pixel: u32, color: Color, amount: Int) -> u32 {
  weight = u32.wrap(min(amount, 256))
  red_and_blue = u32(color.red) | (u32(color.blue) << 16)
  outer = (pixel & 0xff_00ff) + (((red_and_blue *% weight) >> 8) & 0xff_00ff)
  green = ((pixel >> 8) & 0xff) + ((u32(color.green) *% weight) >> 8)
  overflow = (outer >> 8) & 0x1_0001
  black | ((outer | (overflow * 255)) & 0xff_00ff) | (min(green, 255) << 8)
}
