// Draws a gulper eel: a whip of a body, a lamp on its tail, and a mouth like a balloon.
import browser
import math { pi, tau }
import ../camera { Camera }
import ../colors { Color }
import ../rules/contest { Entrant }
import ../rules/eel { Eel, spine_joints }
import ../rules/vector { Vector }
import ./shapes { Pen, circle, fill, glow, lines, neon_stroke, stroke }

// A head on the screen. `crown` points to the side that has the eyes, which is the upper one.
type Head { center: Vector, radius: F64, forward: Vector, crown: Vector, color: Color }

// A point of the head, where 1 is its radius.
fn Head.at(self, ahead: F64, above: F64) -> Vector {
  @center + (@forward * ahead + @crown * above) * @radius
}

pub fn draw(pen: Pen, camera: Camera, entrant: Entrant, clock: F64) {
  eel = entrant.eel
  color = colors.of_eel(entrant.who)
  forward = Vector.at_angle(eel.heading)
  head = Head {
    center: camera.to_screen(eel.position),
    radius: eel.bulge() * camera.scale(),
    forward,
    crown: if forward.x < 0.0 { forward.quarter_turn() } else { -forward.quarter_turn() },
    color,
  }

  // Up close an eel turns to glass, so that it doesn't hide the animals.
  solidity = min(3.0 / camera.zoom, 1.0)
  spine = swaying_spine(eel, clock + F64(Int(entrant.who))).map(joint => camera.to_screen(joint))
  draw_body(pen, spine, camera.scale(), color, solidity)
  draw_lamp(pen, spine[spine_joints - 1], entrant, clock)
  match eel.jaw {
    :shut => draw_slack_jaws(pen, head, solidity, clock)
    :inflating(_) => draw_open_mouth(pen, head)
    :digesting(meal) => draw_full_pouch(pen, head, meal.ms, meal.deflation())
  }

  draw_eyes(pen, head, eel, camera.scale())
}

fn swaying_spine(eel: Eel, clock: F64) -> List<Vector> {
  List.filled_by(spine_joints, joint => {
    along = F64(joint) / F64(spine_joints)
    eel.spine[joint]
      + sideways(eel.spine, joint) * 13.0 * along * along * (along * 9.0 - clock * 4.0).sin()
  })
}

fn sideways(spine: [Vector], joint: Int) -> Vector {
  (spine[min(joint + 1, spine.size - 1)] - spine[max(joint - 1, 0)]).unit().quarter_turn()
}

fn draw_body(pen: Pen, spine: [Vector], scale: F64, color: Color, solidity: F64) {
  girths = List.filled_by(spine.size, joint => {
    remaining = 1.0 - F64(joint) / F64(spine.size - 1)
    sideways(spine, joint) * scale * (11.0 * remaining.pow(1.2) + 0.4)
  })

  // A fin runs down each side, and is drawn as its rays.
  pen.begin_path()
  for joint in 1..spine.size - 5 {
    for side in [-1.0, 1.0] {
      (root, tip) =
        (spine[joint] + girths[joint] * side, spine[joint + 1] + girths[joint] * side * 1.8)
      pen.move_to(root.x, root.y)
      pen.line_to(tip.x, tip.y)
    }
  }

  stroke(pen, color, 1.0, opacity: 0.7)

  left = List.filled_by(spine.size, joint => spine[joint] + girths[joint])
  right = List.filled_by(spine.size, joint => spine[joint] - girths[joint])
  lines(pen, left + right.reversed())

  // The skin is a tinted glass, through which a full belly glows in the eel's own color.
  pen.global_composite_operation = :multiply
  fill(pen, color, opacity: solidity)
  pen.global_composite_operation = :source_over
  fill(pen, colors.deep, opacity: 0.25 * solidity)
  neon_stroke(pen, color, 1.4)
}

fn draw_lamp(pen: Pen, tip: Vector, entrant: Entrant, clock: F64) {
  radius = if entrant.who is :you { 30.0 + 5.0 * (clock * 5.0).sin() } else { 9.0 }
  glow(pen, tip, radius, colors.lamp, [(0.0, 1.0), (0.3, 0.45), (1.0, 0.0)])
  circle(pen, tip, radius * 0.14)
  fill(pen, colors.white)
}

// At rest the mouth is a long beak, with the empty pouch sagging below it like a pelican's.
fn draw_slack_jaws(pen: Pen, head: Head, solidity: F64, clock: F64) {
  gape = 0.3 + 0.1 * (clock * 2.5).sin()
  hinge = head.at(-0.8, 0.0)
  for (side, bulk) in [(1.0, 0.8), (-1.0, 2.0)] {
    (neck, curve, tip) =
      (head.at(-1.0, 0.55 * side), head.at(0.4, bulk * side), head.at(1.7, gape * side))
    lines(pen, [tip, hinge, neck])
    pen.quadratic_curve_to(curve.x, curve.y, tip.x, tip.y)
    fill(pen, colors.deep, opacity: 0.85 * solidity)
    fill(pen, head.color, opacity: 0.25 * solidity)
    neon_stroke(pen, head.color, 1.5)

    bite = head.crown * head.radius * side * -0.2
    lines(
      pen,
      List.filled_by(11, step => tip.toward(hinge, F64(step) / 16.0) + bite * F64(step % 2)),
    )
    fill(pen, colors.white, opacity: solidity)
  }
}

// The bright circle is exactly the outline that a gulp would take.
fn draw_open_mouth(pen: Pen, head: Head) {
  glow(pen, head.center, head.radius * 1.25, head.color, [
    (0.4, 0.02), (0.8, 0.32), (0.83, 0.12), (1.0, 0.0),
  ])
  for pleat in [0.3, 0.6, 0.85] {
    pen.begin_path()
    pen.ellipse(
      head.center.x,
      head.center.y,
      head.radius,
      head.radius * pleat,
      head.forward.angle(),
      0,
      tau,
    )
    stroke(pen, head.color, 1.0, opacity: 0.22)
  }

  for tooth in -7..=7 {
    angle = head.forward.angle() + F64(tooth) * 0.17
    lines(pen, [(-0.05, 1.0), (0.0, 0.89), (0.05, 1.0)].map(((turn, reach)) => {
      head.center + Vector.at_angle(angle + turn) * head.radius * reach
    }))

    fill(pen, colors.white, opacity: 0.85)
  }

  circle(pen, head.center, head.radius)
  neon_stroke(pen, head.color, 2.5)
}

// The pouch shudders from the snap, and wobbles again as it deflates.
fn draw_full_pouch(pen: Pen, head: Head, ms: Int, deflation: F64) {
  seconds = F64(ms) / 1000.0
  shock = max(1.0 - seconds / 0.5, 0.0)
  glow(pen, head.center, head.radius * 1.3, head.color, [(0.66, 0.0), (0.77, 0.3), (1.0, 0.0)])
  wobble = 0.06 * shock + 0.22 * (deflation * pi).sin()
  lines(pen, List.filled_by(73, step => {
    angle = F64(step) / 72.0 * tau
    ripple = (angle * 3.0).sin() * (seconds * 26.0).sin() + (angle * 2.0 + seconds * 17.0).cos()
    head.center + Vector.at_angle(angle) * head.radius * (1.0 + 0.5 * wobble * ripple)
  }))

  fill(pen, head.color, opacity: 0.4 * shock * shock)
  neon_stroke(pen, head.color, 2.5)
  circle(pen, head.center, head.radius * (1.8 - 0.8 * shock * shock))
  stroke(pen, head.color, 3.0, opacity: 0.6 * shock)
}

// The eyes stay tiny however big the mouth gets.
fn draw_eyes(pen: Pen, head: Head, eel: Eel, scale: F64) {
  size = 2.0 + 2.4 * scale
  eye = if eel.jaw is :shut { head.at(1.1, 0.6) } else { head.at(0.62, 0.82) }
  for at in [eye + (head.crown * 0.6 - head.forward) * size * 1.3, eye] {
    circle(pen, at, size)
    fill(pen, colors.white)
    stroke(pen, colors.deep, 1.0)
    circle(pen, at + head.forward * size * 0.3, size * 0.5)
    fill(pen, colors.deep)
  }
}
