// The sea holds every animal from the start of a contest to its end, and a record of every gulp.
// Only this file can change an animal.
import ./animal { Animal, Motion, Traits }
import ./contestant { Contestant }
import ./filter { Filter }
import ./mouth { Haul, Mouth }
import ./species { Species }
import ./swimming { Lamp, Step }
import ./vector { Vector }

pub data Gulp { eater: Contestant, mouth: Mouth, haul: Haul }

pub type Sea { pub readonly animals: List<Animal>, pub readonly gulps: List<Gulp> }
  // An animal is only ever eaten by a gulp that happened, and whose outline it was inside.
  claim every animal in @animals {
    if animal.fate is :eaten(number) {
      number < @gulps.size and @gulps[number].mouth.covers(animal.motion.position)
    }
  }
  // Each gulp is credited with exactly the animals that it ate, so none is scored twice.
  claim every number, gulp in @gulps {
    gulp.haul.food == @animals.sum(animal => food_for(number, animal))
      and gulp.haul.junk == @animals.sum(animal => junk_for(number, animal))
  }
  claim every gulp in @gulps {
    0 <= gulp.haul.food <= 25 * @animals.size and 0 <= gulp.haul.junk <= 13 * @animals.size
  }
  // Its counts are of those same animals, species by species and in all.
  claim every number, gulp in @gulps {
    every species: Species {
      gulp.haul.count_of(species) == @animals.count(
        animal => animal.fate == :eaten(number) and animal.traits.species == species
      )
    }
  }
  claim every number, gulp in @gulps {
    gulp.haul.counts.sum() == @animals.count(animal => animal.fate == :eaten(number))
  }
  claim every gulp in @gulps { gulp.haul.water == gulp.mouth.radius * gulp.mouth.radius / 4 }

spec fn food_for(gulp: Int, animal: Animal) -> Int {
  if animal.fate is :eaten(number) and number == gulp { animal.traits.food() } else { 0 }
}

spec fn junk_for(gulp: Int, animal: Animal) -> Int {
  if animal.fate is :eaten(number) and number == gulp { animal.traits.junk() } else { 0 }
}

// This is the number in "You swallowed N animals".
pub proof fn each_gulp_counts_what_it_ate(sea: Sea, number: Size) {
  require number < sea.gulps.size

  claim if sea.gulps[number].haul.animal_count() returns count {
    count == sea.animals.count(animal => animal.fate == :eaten(number))
  }
}

pub fn Sea.new(stock: [(Traits, Motion)]) -> Sea {
  claim result.animals.size == stock.size and result.gulps.is_empty()

  Sea { animals: stock.map(((traits, motion)) => Animal { traits, motion }), gulps: [] }
}

// A mouth snaps shut. It isn't told about the filter, so what's hidden is eaten like the rest.
pub fn Sea.gulp(edit self, eater: Contestant, mouth: Mouth) {
  spec before = old @animals
  claim @animals.size == before.size
  claim every id, animal in before {
    if animal.fate is :swimming and mouth.covers(animal.motion.position) {
      identical(@animals[id], Animal { ..animal, fate: :eaten(old @gulps.size) })
    } else {
      identical(@animals[id], animal)
    }
  }

  claim identical(@gulps, old @gulps + [Gulp { eater, mouth, haul: mouth.appraise(before) }])

  haul = mouth.appraise(@animals)
  number = @gulps.size
  for edit animal in @animals {
    if mouth.catches(animal) { animal.fate = :eaten(number) }
  }

  @gulps.push(Gulp { eater, mouth, haul })
}

// The lamp that this filter makes, as strong as the number of animals that it shows allows.
pub fn Sea.lamp(self, position: Vector, filter: Filter) -> Lamp {
  claim identical(result.position, position) and result.filter == filter
  claim identical(result.pull, pull_in(self, filter))

  var shown = 0, alive = 0
  for animal in @animals {
    if not animal.is_swimming() { continue }
    alive += 1
    shown += Int(filter.shows(animal.traits))
  }

  Lamp { position, filter, pull: swimming.pull_of(shown, alive) }
}

pub spec fn pull_in(sea: Sea, filter: Filter) -> F64 {
  swimming.pull_of(
    sea.animals.count(animal => animal.fate is :swimming and filter.shows(animal.traits)),
    sea.animals.count(animal => animal.fate is :swimming),
  )
}

// Swimming changes nothing but an animal's motion, and the eaten stay where they were caught.
pub fn Sea.swim(edit self, lamp: Lamp, step: Step) {
  spec before = old @animals
  claim @animals.size == before.size and identical(@gulps, old @gulps)
  claim every id, animal in before {
    if animal.fate is :swimming {
      identical(@animals[id], Animal {
        ..animal,
        motion: swimming.next_motion(id, animal, lamp, step),
      })
    } else {
      identical(@animals[id], animal)
    }
  }

  for id, edit animal in @animals {
    if animal.is_swimming() { animal.motion = swimming.next_motion(id, animal, lamp, step) }
  }
}
