// An eel's body and jaw. The player's eel and its rivals obey the same orders in the same way.
import math { pi, tau }
import ./mouth { Mouth, Radius, largest_radius, smallest_radius }
import ./shoals { corner }
import ./vector { Vector }

// A shorter hold than this is taken for a slip, and spends no gulp.
pub const shortest_hold_ms = 200

// After a gulp an eel keeps still, and shows off its catch until it begins to deflate.
pub const deflate_at_ms = 2800
pub const digest_ms = 3700

pub const spine_joints = 24

const joint_length = 7.0
const ms_per_unit_of_radius = 12

// `gulp` is the gulp's number in the sea's record, and `ms` is how long ago it was.
pub data Meal { gulp: Size, radius: Radius, ms: Int = 0 }
pub type Jaw = shut | inflating(held_ms: Int) | digesting(Meal)

// To release snaps an open mouth shut, and to cancel closes it on nothing.
pub type Grip = held | released | canceled
pub data Orders { target: Vector? = none, grip: Grip = :released }

// `position` is the middle of the mouth, and `spine` runs from the neck to the tip of the tail.
pub data Eel {
  position: Vector,
  heading: F64,
  top_speed: F64,
  spine: [Vector; spine_joints],
  velocity: Vector = Vector {},
  jaw: Jaw = :shut,
}

pub fn Eel.new(position: Vector, heading: F64, top_speed: F64) -> Eel {
  far_behind = position - Vector.at_angle(heading) * 1000.0
  var eel = Eel { position, heading, top_speed, spine: [far_behind; spine_joints] }
  eel.drag_spine()
  eel
}

pub fn radius_after(held_ms: Int) -> Radius {
  (smallest_radius + held_ms / ms_per_unit_of_radius).clamp(smallest_radius, largest_radius)
}

// The outline of the mouth, if it's open.
pub fn Eel.open_mouth(self) -> Mouth? {
  // The head is drawn from `position` and `bulge`.
  claim if result is some(mouth) {
    identical(mouth.center, @position) and identical(F64(mouth.radius), @bulge())
  }

  :inflating(held_ms) = @jaw else return none
  Mouth { center: @position, radius: radius_after(held_ms) }
}

// The radius of the head, however full it is.
pub fn Eel.bulge(self) -> F64 {
  match @jaw {
    :shut => F64(smallest_radius)
    :inflating(held_ms) => F64(radius_after(held_ms))
    :digesting(meal) => F64(meal.radius) - F64(meal.radius - smallest_radius) * meal.deflation()
  }
}

// Eases from 0 to 1 as the eel deflates.
pub fn Meal.deflation(self) -> F64 {
  progress = ((F64(@ms) - F64(deflate_at_ms)) / F64(digest_ms - deflate_at_ms)).clamp(0.0, 1.0)
  progress * progress * (3.0 - 2.0 * progress)
}

// Returns the mouth's outline if it has just snapped shut.
pub fn Eel.work_jaw(edit self, grip: Grip, ms: Int) -> Mouth? {
  claim if result is not none { grip is :released and identical(result, old @open_mouth()) }

  match (@jaw, grip) {
    (:shut, :held) => @jaw = :inflating(ms)
    (:shut, _) => {}
    (:inflating(held_ms), :held) => @jaw = :inflating(held_ms + ms)
    (:inflating(held_ms), _) => {
      outline = @open_mouth()
      @jaw = :shut
      if grip is :released and held_ms >= shortest_hold_ms { return outline }
    }
    (:digesting(meal), _) if meal.ms + ms >= digest_ms => @jaw = :shut
    (:digesting(meal), _) => @jaw = :digesting(Meal { ..meal, ms: meal.ms + ms })
  }

  none
}

// An open mouth is a drag, and a full one is an anchor.
pub fn Eel.swim(edit self, target: Vector?, seconds: F64) {
  claim @jaw == old @jaw

  @make_room_for_mouth()
  if @jaw is :digesting(_) {
    @velocity = Vector {}
  } else {
    goal = within_sea(target else @position)
    speed_limit = @top_speed * (1.05 - 0.5 * @bulge() / F64(largest_radius))
    wanted = ((goal - @position) * 3.0).capped(speed_limit)
    @velocity = @velocity.toward(wanted, min(seconds * 9.0, 1.0))
    @position += @velocity * seconds
    @turn(seconds)
  }

  @drag_spine()
}

pub fn within_sea(point: Vector) -> Vector {
  Vector(point.x.clamp(-corner.x, corner.x), point.y.clamp(-corner.y, corner.y))
}

fn Eel.turn(edit self, seconds: F64) {
  if @velocity.length() < 5.0 { return }
  shortest_turn = (@velocity.angle() - @heading + pi).floor_mod(tau) - pi
  @heading += shortest_turn * min(seconds * 7.0, 1.0)
}

// A swelling mouth pushes the whole body back, which would otherwise fold up inside it.
fn Eel.make_room_for_mouth(edit self) {
  growth = max(@bulge() - @position.distance_to(@spine[0]), 0.0)
  shift(edit @spine, Vector.at_angle(@heading) * -growth)
}

fn shift(edit spine: [Vector; spine_joints], push: Vector) {
  for edit joint in spine { joint += push }
}

// The body trails behind the head like a rope.
fn Eel.drag_spine(edit self) {
  trail(edit @spine, @position - Vector.at_angle(@heading) * @bulge())
}

fn trail(edit spine: [Vector; spine_joints], neck: Vector) {
  spine[0] = neck
  for joint in 1..spine_joints {
    ahead = spine[joint - 1]
    spine[joint] = ahead + (spine[joint] - ahead).unit() * joint_length
  }
}
