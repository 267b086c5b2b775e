// Stocks a sea from a seed. Some animals drift in a haze, and the rest school in shapes like neon
// signs.
import math { tau }
import random { Rng }
import ./animal { Motion, Traits }
import ./depth { Depth }
import ./filter { Filter }
import ./mimicry { Mimicry, button_filter, foods }
import ./species { Level, Span, Species }
import ./vector { Vector }

// The sea is centered on the origin, and this is its bottom right corner.
pub const corner = Vector(720.0, 540.0)

const shoals_per_species = 4
const haze_share = 0.42

type Shape = ring | spiral | flower | zigzag | cloud | lane
type Shoal { shape: Shape, center: Vector, radius: F64, tilt: F64 }

pub fn stock(seed: Int, population: Size, depth: Depth = :twilight) -> List<(Traits, Motion)> {
  claim result.size == population
  claim if Mimicry.of(seed, depth) is some(mimicry) {
    mimicry.solves(result.map(animal => animal.0))
  }

  var rng = random.stream(seed, Int(depth))
  shoals = lay_out_shoals(edit rng)
  var animals = List<(Traits, Motion)>()
  for _ in 0..population {
    species = pick_species(edit rng)
    shoal = shoals[Int(species) * shoals_per_species + rng.below(shoals_per_species)]
    position = if rng.chance(haze_share) { haze_point(edit rng) } else { shoal.point(edit rng) }
    animals.push((pick_traits(edit rng, species, Filter.around(species)), Motion { position }))
  }

  // Every pass over the sea is quicker if neighbors in the list are alike, and are drawn near each
  // other.
  animals.sort_by(
    ((traits, motion)) => ((motion.position.y / 50.0).to_int_clamped(), Int(traits.species))
  )
  if Mimicry.of(seed, depth) is some(mimicry) {
    add_mimics(edit rng, animals, mimicry)
  } else {
    animals
  }
}

// Gives each animal its traits for a deep sea. Chance would nearly always leave each food a clean
// filter, and this makes sure of it.
fn add_mimics(
  edit rng: Rng,
  animals: [(Traits, Motion)],
  mimicry: Mimicry,
) -> List<(Traits, Motion)> {
  claim result.size == animals.size and mimicry.solves(result.map(animal => animal.0))

  var stocked = List<(Traits, Motion)>(), lit = [0; 4], dealt = [0; 4]
  for done, (plain, motion) in animals {
    spec so_far = stocked.map(animal => animal.0)

    invariant stocked.size == done
    invariant every kind: Species {
      if kind.is_food {
        dealt[Int(kind)] == so_far.count(traits => traits.species == kind)
          and lit[Int(kind)] == so_far.count(
            traits => traits.species == kind and mimicry.clean_filter(kind).shows(traits)
          )
          and lit[Int(kind)] * 3 >= dealt[Int(kind)]
      }
    }

    invariant every traits in so_far { traits.species.is_food or mimicry.is_filtered_out(traits) }

    species = plain.species
    if not species.is_food {
      stocked.push((pick_mimic(edit rng, species, mimicry), motion))
      continue
    }

    (food, clean) = (Int(species), mimicry.clean_filter(species))
    dealt[food] += 1
    traits = if lit[food] * 3 < dealt[food] { pick_clean(edit rng, species, clean) } else { plain }
    lit[food] += Int(clean.shows(traits))
    stocked.push((traits, motion))
  }

  stocked
}

// The foods' spans overlap a little, so a mimic could stray into another food's clean filter.
fn pick_mimic(edit rng: Rng, species: Species, mimicry: Mimicry) -> Traits {
  claim result.species == species and mimicry.is_filtered_out(result)

  loop {
    traits = pick_traits(edit rng, species, button_filter(species, mimicry))
    if not foods.any(food => mimicry.clean_filter(food).shows(traits)) { return traits }
  }
}

fn pick_clean(edit rng: Rng, food: Species, clean: Filter) -> Traits {
  claim result.species == food and clean.shows(result)

  loop {
    traits = pick_traits(edit rng, food, Filter.around(food))
    if clean.shows(traits) { return traits }
  }
}

const species_by_percent = Species.all.flat_map(species => List.filled(species.percent, species))

fn pick_species(edit rng: Rng) -> Species { species_by_percent[rng.below(100)] }

fn pick_traits(edit rng: Rng, species: Species, spans: Filter) -> Traits {
  size = pick_level(edit rng, spans.size)
  glow = pick_level(edit rng, spans.glow)
  Traits { species, size, glow, richness: pick_level(edit rng, spans.richness) }
}

// The mean of two draws makes the middle of a span more common than its ends.
fn pick_level(edit rng: Rng, span: Span) -> Level {
  fraction = (rng.float() + rng.float()) / 2.0
  u8(span.low + (fraction * F64(span.high - span.low + 1)).floor().to_int_clamped())
}

// The shoals are spaced like a sunflower's seeds, which covers the sea evenly with no sign of a
// grid.
fn lay_out_shoals(edit rng: Rng) -> List<Shoal> {
  golden_angle = 2.399963
  count = Species.all.size * shoals_per_species
  var places = List.filled_by(count, place => F64(place))
  rng.shuffle(edit places)

  var shoals = List<Shoal>()
  for index, place in places {
    spot = Vector.at_angle(place * golden_angle) * ((place + 0.5) / F64(count)).sqrt() * 0.8
    abundance = F64(Species.all[index / shoals_per_species].percent)

    // Each species has one long lane, and its other shoals are signs.
    shape: Shape = if index % shoals_per_species == 0 { :lane } else { Shape.all[rng.below(5)] }
    center = Vector(spot.x * corner.x, spot.y * corner.y)
    radius = (30.0 + 15.0 * abundance.sqrt()) * (0.8 + 0.4 * rng.float())
    shoals.push(Shoal { shape, center, radius, tilt: rng.float() * tau })
  }

  shoals
}

fn haze_point(edit rng: Rng) -> Vector {
  spot = Vector.at_angle(rng.float() * tau) * rng.float().sqrt() * 0.92 + scatter(edit rng) * 0.09
  Vector(spot.x * corner.x, spot.y * corner.y)
}

fn scatter(edit rng: Rng) -> Vector { Vector(rng.normal(), rng.normal()) }

// A tight core with a loose fringe looks like a glass tube and its glow.
fn Shoal.point(self, edit rng: Rng) -> Vector {
  looseness = if @shape is :cloud { @radius * 0.4 } else if rng.chance(0.6) { 3.0 } else { 13.0 }
  @outline(rng.float()) + scatter(edit rng) * looseness
}

// The point that's `along` of the way from one end of the shape to the other.
fn Shoal.outline(self, along: F64) -> Vector {
  forward = Vector.at_angle(@tilt)
  around = Vector.at_angle(@tilt + along * tau)
  match @shape {
    :cloud => @center
    :ring => @center + around * @radius * 0.85
    :flower => @center + around * @radius * (0.75 + 0.25 * (along * tau * 5.0).cos())
    :spiral => @center + Vector.at_angle(@tilt + along.sqrt() * tau * 2.2) * @radius * along.sqrt()
    :zigzag => {
      swing = ((along * 3.5).floor_mod(1.0) - 0.5).abs() - 0.25
      @center + (forward * (along - 0.5) * 2.6 + forward.quarter_turn() * swing * 1.4) * @radius
    }
    :lane => {
      x = @center.x * 0.35 + (along - 0.5) * corner.x * 1.3
      Vector(x, @center.y * 0.85 + (@tilt + along * 6.0).sin() * @radius * 0.8)
    }
  }
}
