// Looks for the best mouthful that's left in a frozen sea.
import ./animal { Animal }
import ./eel { within_sea }
import ./mouth { Haul, Mouth, Radius, largest_radius, smallest_radius }
import ./shoals { corner }
import ./vector { Vector }

pub data Mouthful { mouth: Mouth, haul: Haul }

// Tries every mouth on a coarse grid, and then nudges the best one for as long as that helps. So a
// slightly better one may exist, but this one is worth exactly what it says.
pub fn best_mouthful(animals: [Animal]) -> Mouthful {
  claim result.haul == result.mouth.appraise(animals)

  var mouth = Grid.of(animals).best_mouth()
  for step in [4, 4, 4, 2, 2, 1, 1] {
    mouth = nudges(mouth, step).max_by(nudged => nudged.appraise(animals).score()) else mouth
  }

  Mouthful { mouth, haul: mouth.appraise(animals) }
}

fn nudges(mouth: Mouth, step: Int) -> List<Mouth> {
  moved = [(0, 0), (1, 0), (-1, 0), (0, 1), (0, -1)].map(((x, y)) => {
    Mouth { ..mouth, center: within_sea(mouth.center + Vector(F64(x * step), F64(y * step))) }
  })

  resized = [-step, step].filter_map(change => Mouth {
    ..mouth,
    radius: try Radius.of(mouth.radius + change),
  })

  moved + resized
}

const cell_size = 10

// A mouth at the edge of the sea reaches past it, so the grid has a margin of this many cells.
const margin = largest_radius / cell_size
const columns = 144 + 2 * margin
const rows = 108 + 2 * margin
const grid_corner = corner + Vector(1.0, 1.0) * F64(largest_radius)

expect Vector(F64(columns), F64(rows)) * F64(cell_size) == grid_corner * 2.0

// Each row has the worth of all that's to the left of each cell, so a run of cells is one
// subtraction.
type Grid { worth_before: List<List<Int>> }

fn Grid.of(animals: [Animal]) -> Grid {
  var worth = List.filled(rows, List.filled(columns + 1, 0))
  for animal in animals {
    cell = (animal.motion.position + grid_corner) / F64(cell_size)
    column = cell.x.floor().to_int(low: 0, high: columns - 1) else continue
    row = cell.y.floor().to_int(low: 0, high: rows - 1) else continue
    if animal.is_swimming() {
      worth[row][column + 1] += animal.traits.food() - animal.traits.junk()
    }
  }

  for edit row in worth {
    for column in 1..=columns { row[column] += row[column - 1] }
  }

  Grid { worth_before: worth }
}

fn Grid.best_mouth(self) -> Mouth {
  var best = Mouth { center: Vector {}, radius: smallest_radius }, best_score = Int.min_value()
  for radius in smallest_radius..=largest_radius by cell_size {
    disc = half_widths(radius / cell_size)
    for row in margin..=rows - margin {
      for column in margin..=columns - margin {
        score = @worth_within(column, row, disc) - Haul.of_water(radius).water
        if score <= best_score { continue }
        best_score = score
        best = Mouth {
          center: Vector(F64(column), F64(row)) * F64(cell_size) - grid_corner,
          radius,
        }
      }
    }
  }

  best
}

// How many cells a disc reaches to each side, in each of its rows from the top down.
fn half_widths(radius: Int) -> List<Int> {
  List.filled_by(radius * 2, row => {
    height = F64(row - radius) + 0.5
    (F64(radius * radius) - height * height).sqrt().round().to_int_clamped()
  })
}

// The disc's center is the top left corner of the cell that's given.
fn Grid.worth_within(self, column: Int, row: Int, disc: [Int]) -> Int {
  var worth = 0
  for offset, reach in disc {
    before = @worth_before.get(row + offset - disc.size / 2) else continue
    worth += before[min(column + reach, columns)] - before[max(column - reach, 0)]
  }

  worth
}
