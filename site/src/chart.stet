// Lays a mouthful out as a round chart, whose radius is 1. Angles are in turns, clockwise from the
// top.
import ./colors { Color }
import ./rules/mouth { Haul }
import ./rules/quirks { direction, quirks_of }
import ./rules/species { Species }
import ./rules/vector { Vector }
import ./words

pub const hole_radius = 0.4
pub const rim_radius = 0.9

pub table Part | label: Str | sign: Int | color: Color {
  food         | "Food"     | 1         | Color(255, 154, 82)
  junk         | "Junk"     | -1        | Color(163, 140, 255)
  water        | "Seawater" | -1        | Color(70, 170, 255)
}

pub fn Part.points(self, haul: Haul) -> Int {
  match self {
    :food => haul.food
    :junk => haul.junk
    :water => haul.water
  }
}

pub fn Part.figure(self, haul: Haul) -> Text { words.change(@sign * @points(haul)) }

pub data Wedge { from: F64, to: F64 }

// A part's wedge is as wide as its share of all the points that were won and lost. There's always
// some seawater, so that's never a share of nothing.
pub fn Part.wedge(self, haul: Haul) -> Wedge {
  total = F64(Part.all.sum(part => part.points(haul)))
  before = Part.all[..Int(self)].sum(part => part.points(haul))
  Wedge { from: F64(before) / total, to: F64(before + @points(haul)) / total }
}

// The stripe of a wedge that one species fills. `start` and `share` are fractions of the wedge's
// area.
pub data Band { wedge: Wedge, start: F64, share: F64 }

pub fn band_of(species: Species, haul: Haul) -> Band {
  kin = Species.all.filter(other => other.is_food == species.is_food)
  total = F64(max(kin.sum(other => haul.count_of(other)), 1))
  before = kin.filter(other => Int(other) < Int(species)).sum(other => haul.count_of(other))
  part: Part = if species.is_food { :food } else { :junk }
  Band {
    wedge: part.wedge(haul),
    start: F64(before) / total,
    share: F64(haul.count_of(species)) / total,
  }
}

// Where an animal settles in its species' band.
pub fn Band.seat(self, id: Int) -> Vector {
  (around, outward) = quirks_of(id)
  (inner, outer) = (hole_radius * hole_radius, rim_radius * rim_radius)
  radius = (inner + (outer - inner) * (@start + @share * outward)).sqrt()
  direction(@wedge.from + (@wedge.to - @wedge.from) * around + 0.75) * radius
}
