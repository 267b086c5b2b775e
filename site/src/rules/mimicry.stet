// In the deep, each junk species takes on the traits of one food, and each food has a tell.
import random
import ./animal { Traits }
import ./depth { Depth }
import ./filter { Filter, Trait }
import ./species { Span, Species }

pub const foods = Species.all.filter(species => species.is_food)

// Each mimic is at least as common as its food, so a food's button lights about half junk or more.
pub table food_copied_by(species: Species) -> Species? {
  :sparkle  => :copepod
  :salp     => :krill
  :fireworm => :shrimp
  :jelly    => :lanternfish
  else      => none
}

pub type End = low | high

// A food's mimic covers only this `end` of the food's span of one trait.
pub data Tell { kind: Trait, end: End }

const all_tells = Trait.all.flat_map(kind => End.all.map(end => Tell { kind, end }))

// How much of the span that end is.
const mimics_percent = 45

// `tells` are in the order of `foods`.
pub data Mimicry { tells: [Tell; 4] }

// No food has the same tell in the Abyss as in the Midnight above it.
pub fn Mimicry.of(seed: Int, depth: Depth) -> Mimicry? {
  claim (result is none) == (depth is :twilight)

  if not depth.has_mimics { return none }

  // The animals are drawn from the streams from 0 up.
  var rng = random.stream(seed, -1), tells = [all_tells[0]; 4]
  for edit tell in tells {
    (in_midnight, in_abyss) = (rng.below(all_tells.size), 1 + rng.below(all_tells.size - 1))
    tell = all_tells[(in_midnight + (if depth is :abyss { in_abyss } else { 0 })) % all_tells.size]
  }

  Mimicry { tells }
}

// The filter that lights a food, and leaves out its mimic's end of the tell.
pub fn Mimicry.clean_filter(self, food: Species) -> Filter {
  require food.is_food

  // It's what the food's button lights, with one end of one slider moved in.
  spec tell = @tells[Int(food)]
  spec was = Filter.around(food).span(tell.kind)
  spec now = result.span(tell.kind)
  claim result.ignoring(tell.kind) == Filter.around(food).ignoring(tell.kind)
  claim match tell.end {
    :low => now.low > was.low and now.high == was.high
    :high => now.low == was.low and now.high < was.high
  }

  @split(food).clean
}

// What a species' button lights: the narrowest filter that shows all of it in a sea with this
// `mimicry`. A mimic has left its own traits for some of its food's.
pub fn button_filter(species: Species, mimicry: Mimicry?) -> Filter {
  food = food_copied_by(species) else return Filter.around(species)
  mimicry?.split(food).mimicked else Filter.around(species)
}

// Each food's clean filter lights at least a third of that species, and no junk at all.
pub spec fn Mimicry.solves(self, animals: [Traits]) -> Bool {
  every food: Species {
    if food.is_food {
      clean = @clean_filter(food)
      3 * animals.count(traits => traits.species == food and clean.shows(traits))
          >= animals.count(traits => traits.species == food)
        and (every traits in animals { traits.species.is_food or not clean.shows(traits) })
    }
  }
}

pub spec fn Mimicry.is_filtered_out(self, traits: Traits) -> Bool {
  every food: Species {
    if food.is_food { not @clean_filter(food).shows(traits) }
  }
}

// A food's own filter, cut in two across its tell.
type Halves { mimicked: Filter, clean: Filter }

fn Mimicry.split(self, food: Species) -> Halves {
  Tell { kind, end } = @tells[Int(food)]
  Span { low, high } = Filter.around(food).span(kind)
  covered = (high - low + 1) * mimics_percent / 100
  var mimicked = Filter.around(food), clean = Filter.around(food)
  (mimicked.span(kind), clean.span(kind)) = match end {
    :low => (Span(low, low + covered - 1), Span(low + covered, high))
    :high => (Span(high - covered + 1, high), Span(low, high - covered))
  }

  Halves { mimicked, clean }
}
