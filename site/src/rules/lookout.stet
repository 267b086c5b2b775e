// What a rival can see of the sea, and what it can work out from that. It sees only movement.
import ./animal { Animal, Motion }
import ./shoals { corner }
import ./swimming { crowd_radius, hurrying_speed }
import ./vector { Vector }

const sample_size = 2500
const closer_sample_size = 10_000

// This many animals are enough to show where a stream is going.
const telltale_count = 16

// A lamp that's wide open makes a few animals hurry, but none this fast.
const dashing_speed = 12.0

pub fn sightings(animals: [Animal]) -> List<Motion> {
  // Nothing is sighted but an animal that's still swimming.
  claim every motion in result {
    any animal in animals {
      animal.fate is :swimming and identical(animal.motion, motion)
    }
  }

  watched = sample(animals, sample_size).filter_map(motion => motion)
  lacking = telltale_count - watched.count(is_dashing)
  if lacking <= 0 { return watched }

  // What a narrow filter lights can slip between the watched animals, so a rival looks closer.
  dashers = sample(animals, closer_sample_size).filter_map(motion => motion).filter(is_dashing)
  watched + spread_of(dashers, min(lacking, dashers.size))
}

fn is_dashing(motion: Motion) -> Bool {
  motion.velocity.dot(motion.velocity) > dashing_speed * dashing_speed
}

fn spread_of(motions: [Motion], count: Size) -> List<Motion> {
  claim every picked in result {
    any motion in motions { identical(motion, picked) }
  }

  List.filled_by(count, i => motions[i * motions.size / count])
}

// A rival can't watch every animal, so it watches an even spread of them.
fn sample(animals: [Animal], size: Size) -> List<Motion?> {
  require size > 0

  stride = max(animals.size / size, 1)
  List.filled_by(animals.size / stride, i => seen(animals[i * stride]))
}

fn seen(animal: Animal) -> Motion? {
  if animal.is_swimming() { animal.motion } else { none }
}

pub spec fn move_alike(one: [Animal], other: [Animal]) -> Bool {
  one.size == other.size
    and (every id, animal in one {
      identical(animal.motion, other[id].motion) and animal.is_swimming() == other[id].is_swimming()
    })
}

// If two seas move alike, a rival can't tell them apart, whatever their animals are.
pub proof fn only_movement_is_seen(one: [Animal], other: [Animal]) {
  require move_alike(one, other)

  claim identical(sightings(one), sightings(other))

  prove identical(sample(one, sample_size), sample(other, sample_size))
  prove identical(sample(one, closer_sample_size), sample(other, closer_sample_size))
}

// Animals that are heading for one place. `clarity`, from 0 to 1, is how plain that is to see.
pub data Stream { focus: Vector, clarity: F64, has_gathered: Bool }

// A drift is plain enough to draw arrows, but a rival is usually hungry before it would charge.
const drift_clarity = 0.35

pub fn find_stream(sightings: [Motion]) -> Stream? {
  rush = find_rush(sightings)
  if rush is some(seen) and seen.clarity >= drift_clarity { return rush }
  if find_drift(sightings) is some(drift) { drift } else { rush }
}

// A narrow filter makes its animals hurry.
fn find_rush(sightings: [Motion]) -> Stream? {
  hurriers = sightings.filter(motion => motion.velocity.length() > hurrying_speed)
  focus = try crossing_point(hurriers)
  arriving =
    hurriers.count(motion => motion.velocity.unit().dot((focus - motion.position).unit()) > 0.8)
  arrived = hurriers.count(motion => motion.position.distance_to(focus) < crowd_radius)
  share = F64(arriving + arrived) / F64(sightings.size)
  if share < 0.003 { return none }

  Stream {
    focus,
    clarity: min((share / 0.06).sqrt(), 1.0),
    has_gathered: arrived * 6 >= hurriers.size,
  }
}

// The point that's nearest to all of these animals' courses, by least squares. It's none if they're
// nearly parallel.
fn crossing_point(movers: [Motion]) -> Vector? {
  var xx = 0.0, xy = 0.0, yy = 0.0, sum = Vector {}
  for motion in movers {
    across = motion.velocity.unit().quarter_turn()
    xx += across.x * across.x
    xy += across.x * across.y
    yy += across.y * across.y
    sum += across * across.dot(motion.position)
  }

  determinant = xx * yy - xy * xy
  if determinant < 1.0 { return none }
  Vector(yy * sum.x - xy * sum.y, xx * sum.y - xy * sum.x) / determinant
}

// A wide filter pulls too gently to hurry anything. But idle darting cancels out over many animals,
// and leaves the drift. That's too slow to wait for, so it counts as gathered.
fn find_drift(sightings: [Motion]) -> Stream? {
  var flows = List.filled(patch_columns * patch_rows, Vector {}), net_flow = Vector {}
  for motion in sightings {
    flows[patch_of(motion.position)] += motion.velocity
    net_flow += motion.velocity
  }

  var focus = Vector {}
  for reach in [400.0, 160.0, 60.0, 20.0] { focus = busiest_spot(flows, focus, reach) }

  // Animals that all go the same way aren't closing in on anything.
  closing = inflow(flows, focus)
  if closing <= net_flow.length() { return none }

  // A lamp that's wide open draws each animal in at about 0.3, and darting puts the sum out by
  // about 2.7 times the root of their number. This is well clear of both.
  count = F64(sightings.size)
  if closing <= 0.35 * count + 11.0 * count.sqrt() { return none }
  Stream { focus, clarity: drift_clarity, has_gathered: true }
}

// Of `middle` and the eight spots round it, the one with the most inflow.
fn busiest_spot(flows: [Vector], middle: Vector, reach: F64) -> Vector {
  spots = List.filled_by(9, i => middle + Vector(F64(i % 3 - 1), F64(i / 3 - 1)) * reach)
  spots.max_by(spot => inflow(flows, spot)) else panic("there are nine spots")
}

// The sum of the animals' speeds toward `spot`. `flows` has the sum of their velocities in each
// patch.
fn inflow(flows: [Vector], spot: Vector) -> F64 {
  var total = 0.0
  for patch, flow in flows { total += flow.dot((spot - center_of(patch)).unit()) }
  total
}

const patch_size = 90.0
const patch_columns = 16
const patch_rows = 12

// Food darts and most junk drifts, so a lively patch is a good bet. A nearer one is a better one.
// Hurrying animals all move alike, so they tell nothing.
pub fn liveliest_patch(sightings: [Motion], near: Vector) -> Vector {
  var liveliness = List.filled(patch_columns * patch_rows, 0.0)
  for motion in sightings {
    speed = motion.velocity.length()
    if speed > hurrying_speed { continue }
    liveliness[patch_of(motion.position)] += if speed > 2.5 { 1.0 } else { -1.0 }
  }

  var best = near, best_appeal = 0.0
  for patch, level in liveliness {
    appeal = level / (1.0 + (center_of(patch).distance_to(near) / 300.0).powi(4))
    if appeal > best_appeal { (best, best_appeal) = (center_of(patch), appeal) }
  }

  best
}

fn patch_of(position: Vector) -> Int {
  cell = (position + corner) / patch_size
  cell.y.to_int_clamped(0, patch_rows - 1) * patch_columns
    + cell.x.to_int_clamped(0, patch_columns - 1)
}

fn center_of(patch: Int) -> Vector {
  Vector(F64(patch % patch_columns) + 0.5, F64(patch / patch_columns) + 0.5) * patch_size - corner
}
