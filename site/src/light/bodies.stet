// Each species as a line drawing. A body is about one unit long, and faces along the x axis.
import math { pi, tau }
import ../rules/animal { Traits }
import ../rules/species { Species }
import ../rules/vector { Vector }

pub const points_per_body = 1024

// `points` are evenly spaced along the drawing's lines, whose lengths add up to `ink`.
pub data Body { points: List<Vector>, ink: F64 }

pub const bodies = Species.all.map(species => traced(lines_of(species)))

// In units of the sea.
pub inline fn length_of(traits: Traits) -> F64 { 0.8 + F64(traits.size) * 0.038 }

pub type Line = List<Vector>

pub table lines_of(species: Species) -> List<Line> {
  :copepod     => copepod()
  :krill       => prawn(0.07, 0.05)
  :shrimp      => prawn(0.1, 0.16)
  :lanternfish => lanternfish()
  :sparkle     => sparkle()
  :salp        => salp()
  :fireworm    => fireworm()
  :jelly       => jelly()
}

fn copepod() -> List<Line> {
  antennae = curve(t => Vector(0.36 - 1.2 * (t - 0.5) * (t - 0.5), (t - 0.5) * 0.8))
  fork = path([(-0.52, -0.12), (-0.38, 0.0), (-0.52, 0.12)])
  [oval(0.08, 0.0, 0.27, 0.14), antennae, path([(-0.19, 0.0), (-0.38, 0.0)]), fork]
}

fn prawn(girth: F64, hunch: F64) -> List<Line> {
  var lines = [
    curve(t => prawn_skin(t, -girth, hunch)),
    curve(t => prawn_skin(t, girth, hunch)),
    oval(0.25, hunch * 0.3 - 0.03, 0.022, 0.022),
    curve(t => Vector(0.34 + 0.75 * t - 0.85 * t * t, hunch * 0.6 - 0.42 * t)),
    curve(t => Vector(0.34 + 0.36 * t, hunch * 0.6 - 0.2 * t * t)),
  ].list()
  for segment in 1..=5 {
    belly = prawn_skin(F64(segment) * 0.12, girth, hunch)
    hip = prawn_skin(0.35 + F64(segment) * 0.09, girth, hunch)
    lines.push([prawn_skin(F64(segment) * 0.12 - 0.02, -girth, hunch), belly])
    lines.push([hip, hip + Vector(0.03, 0.08), hip + Vector(-0.01, 0.16)])
  }

  tail = prawn_skin(0.0, 0.0, hunch)
  lines + [[tail, tail + Vector(-0.15, 0.02), tail + Vector(-0.07, 0.14), tail]]
}

// A point on a prawn's back or belly, `along` of the way from its tail to its nose.
fn prawn_skin(along: F64, girth: F64, hunch: F64) -> Vector {
  arch = hunch * (5.0 * (along - 0.55) * (along - 0.55) - 0.4)
  Vector(-0.38 + 0.72 * along, arch + girth * (along.pow(1.5) * pi).sin().abs().sqrt())
}

fn lanternfish() -> List<Line> {
  var lines = [
    oval(0.1, 0.0, 0.4, 0.135),
    oval(0.36, -0.025, 0.045, 0.045),
    oval(0.36, -0.025, 0.012, 0.012),
    path([(-0.3, 0.0), (-0.52, -0.16), (-0.45, 0.0), (-0.52, 0.16), (-0.3, 0.0)]),
    path([(0.16, -0.135), (0.03, -0.26), (-0.05, -0.125)]),
    path([(0.27, -0.12), (0.23, 0.0), (0.27, 0.12)]),
  ].list()
  for lantern in 0..5 {
    lines.push(oval(-0.15 + 0.08 * F64(lantern), 0.06, 0.012, 0.012))
  }

  lines
}

fn sparkle() -> List<Line> {
  [curve(t => Vector((t * tau).cos().powi(3), (t * tau).sin().powi(3)) * 0.45)]
}

fn salp() -> List<Line> {
  var lines = [oval(0.0, 0.0, 0.42, 0.19), oval(-0.29, 0.02, 0.04, 0.04)].list()
  for band in 0..4 {
    lines.push(curve(t => Vector(-0.18 + 0.12 * F64(band) + 0.2 * t * (1.0 - t), 0.34 * (t - 0.5))))
  }

  lines
}

fn fireworm() -> List<Line> {
  var lines = [curve(worm_spine), oval(0.54, 0.03, 0.045, 0.04)].list()
  for bristle in 0..10 {
    root = worm_spine(0.05 + F64(bristle) * 0.1)
    lines.push([root + Vector(-0.04, -0.09), root, root + Vector(-0.04, 0.09)])
  }

  lines
}

fn worm_spine(along: F64) -> Vector { Vector(along - 0.5, 0.07 * (along * tau).sin()) }

fn jelly() -> List<Line> {
  bell = curve(t => Vector(0.12 + 0.33 * (t * pi).sin(), 0.28 * (t * pi).cos()))
  var lines = [bell, oval(0.12, 0.0, 0.05, 0.28)].list()
  for arm in -2..=2 {
    lines.push(
      curve(t => Vector(0.08 - 0.6 * t, 0.1 * F64(arm) + 0.03 * (t * 10.0 + F64(arm)).sin()))
    )
  }

  lines
}

fn path(corners: [(F64, F64)]) -> Line { corners.map(((x, y)) => Vector(x, y)) }

// The line that `point` draws as its argument goes from 0 to 1.
fn curve(point: fn(F64) -> Vector) -> Line { List.filled_by(33, i => point(F64(i) / 32.0)) }

fn oval(x: F64, y: F64, half_width: F64, half_height: F64) -> Line {
  curve(t => Vector(x + half_width * (t * tau).cos(), y + half_height * (t * tau).sin()))
}

fn traced(lines: [Line]) -> Body {
  segments = lines.flat_map(line => List.filled_by(line.size - 1, i => (line[i], line[i + 1])))
  ink = segments.sum(((from, to)) => from.distance_to(to))
  spacing = ink / F64(points_per_body)
  var points = List<Vector>(), next = spacing / 2.0
  for (from, to) in segments {
    length = from.distance_to(to)
    while next < length {
      points.push(from.toward(to, next / length))
      next += spacing
    }

    next -= length
  }

  Body { points, ink }
}

expect bodies.all(body => body.points.size == points_per_body)

// An animal isn't drawn if it's more than its own length off the film.
expect bodies.all(body => body.points.all(point => point.length() < 1.0))
