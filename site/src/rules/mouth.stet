// A mouth's outline, and what a mouthful is worth.
import ./animal { Animal, Traits }
import ./species { Species }
import ./vector { Vector }

pub const smallest_radius = 20
pub const largest_radius = 200

pub type Radius = Int where smallest_radius <= it <= largest_radius

pub data Mouth { center: Vector, radius: Radius }

// A point that's right on the outline counts as inside.
pub fn Mouth.covers(self, point: Vector) -> Bool {
  offset = point - @center
  offset.dot(offset) <= F64(@radius * @radius)
}

pub fn Mouth.catches(self, animal: Animal) -> Bool {
  animal.is_swimming() and @covers(animal.motion.position)
}

// A mouthful, in points. `counts` has the number of animals of each species.
pub data Haul { food: Int = 0, junk: Int = 0, water: Int = 0, counts: [Int; 8] = [0; 8] }

// A mouthful with nothing in it but seawater, whose cost grows with the mouth's area.
pub fn Haul.of_water(radius: Radius) -> Haul { Haul { water: radius * radius / 4 } }

pub fn Haul.add(edit self, traits: Traits) {
  @food += traits.food()
  @junk += traits.junk()
  @counts[Int(traits.species)] += 1
}

pub fn Haul.score(self) -> Int {
  claim result + @junk + @water == @food

  @food - @junk - @water
}

pub fn Haul.count_of(self, species: Species) -> Int { @counts[Int(species)] }
pub fn Haul.animal_count(self) -> Int { @counts.sum() }

// What this mouth would get if it snapped shut on these animals.
pub fn Mouth.appraise(self, animals: [Animal]) -> Haul {
  claim result.food
    == animals.sum(animal => if @catches(animal) { animal.traits.food() } else { 0 })
  claim result.junk
    == animals.sum(animal => if @catches(animal) { animal.traits.junk() } else { 0 })
  claim result.water == @radius * @radius / 4
  claim every species: Species {
    result.count_of(species)
      == animals.count(animal => @catches(animal) and animal.traits.species == species)
  }

  claim result.counts.sum() == animals.count(animal => @catches(animal))

  var haul = Haul.of_water(@radius)
  for animal in animals {
    if @catches(animal) { haul.add(animal.traits) }
  }

  haul
}
