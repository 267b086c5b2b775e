test "light adds up in each channel by itself, as far as white" (
  was: Color,
  added: Color,
  amount: u8,
) {
  sum = Color(
    plain_sum(was.red, added.red, amount),
    plain_sum(was.green, added.green, amount),
    plain_sum(was.blue, added.blue, amount),
  )
  expect brightened(pixel_of(was), added, amount) == pixel_of(sum)
}

fn plain_sum(was: u8, added: u8, amount: u8) -> u8 {
  u8(min(Int(was) + Int(added) * amount / 256, 255))
}

fn pixel_of(color: Color) -> u32 {
  black | color.red | (u32(color.green) << 8) | (u32(color.blue) << 16)
}

test "a point between pixels is shared among them" {
  var film = Film(2, 2)
  film.shine(Vector(0.25, 0.5), Color(160, 0, 0), 1.0)
  expect film.bytes == [60, 0, 0, 255, 20, 0, 0, 255, 60, 0, 0, 255, 20, 0, 0, 255]
}

test "a point may be anywhere, even off the film" (at: Vector, strength: F64) {
  var film = Film(3, 2)
  film.shine(at, Color(9, 9, 9), strength)
  film.spark(at, Color(9, 9, 9), strength)
  expect film.bytes.size == 24
}
