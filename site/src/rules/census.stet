// Counts what a filter shows, among the animals that are still swimming.
import ./animal { Animal }
import ./filter { Filter, Trait }
import ./species { Species }

pub const levels_per_bar = 4
pub const bars_per_trait = 25

pub data Bar { food: Int = 0, junk: Int = 0 }

// A trait's histogram counts the animals that pass the other two traits' spans, so it shows what
// moving its own slider would add or take away.
pub data Census {
  swimming: Int = 0,
  shown_by_species: [Int; 8] = [0; 8],
  histograms: [[Bar; bars_per_trait]; 3] = [[Bar {}; bars_per_trait]; 3],
}

pub fn Census.of(animals: [Animal], filter: Filter) -> Census {
  claim result.swimming == animals.count(animal => animal.fate is :swimming)
  claim if result.shown() returns shown {
    shown == animals.count(animal => animal.fate is :swimming and filter.shows(animal.traits))
  }

  claim every species: Species {
    result.shown_of(species) == animals.count(
      animal => animal.fate is :swimming
        and filter.shows(animal.traits)
        and animal.traits.species == species
    )
  }

  var census = Census {}
  for animal in animals {
    if not animal.is_swimming() { continue }
    traits = animal.traits
    census.swimming += 1
    census.shown_by_species[Int(traits.species)] += Int(filter.shows(traits))
    for kind in Trait.all {
      if not filter.ignoring(kind).shows(traits) { continue }
      edit bar = census.histograms[Int(kind)][kind.of(traits) / levels_per_bar]
      if traits.species.is_food { bar.food += 1 } else { bar.junk += 1 }
    }
  }

  census
}

pub fn Census.shown(self) -> Int { @shown_by_species.sum() }
pub fn Census.shown_of(self, species: Species) -> Int { @shown_by_species[Int(species)] }

// It's rounded down, so 100 means no junk at all. It's none if nothing is shown.
pub fn Census.food_percent(self) -> Int? {
  if @shown() == 0 { return none }
  Species.all.filter(kind => kind.is_food).sum(kind => @shown_of(kind)) * 100 / @shown()
}
