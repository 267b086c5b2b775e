// Cheap stand-ins for random numbers and for trigonometry, which are called for every animal on
// every frame.
import math { tau }
import ./vector { Vector }

const compass_points = 1024

const compass =
  List.filled_by(compass_points, i => Vector.at_angle(tau * F64(i) / F64(compass_points)))

// The direction that's this many full turns round from the x axis.
pub inline fn direction(turns: F64) -> Vector {
  compass[(turns * F64(compass_points)).to_int_clamped() & (compass_points - 1)]
}

// Two numbers from 0 up to 1 that look random, but are always the same for the same `id`.
pub inline fn quirks_of(id: Int) -> (F64, F64) {
  var bits = u32.wrap(id) *% 0x9e37_79b1
  bits = (bits ^ (bits >> 15)) *% 0x85eb_ca6b
  bits ^= bits >> 13
  (F64(bits & 0xffff) / 65536.0, F64(bits >> 16) / 65536.0)
}

expect direction(-0.75).distance_to(Vector(0.0, 1.0)) < 0.01

test "quirks are fractions" (id: Int) {
  (first, second) = quirks_of(id)
  expect 0.0 <= first < 1.0 and 0.0 <= second < 1.0
}
