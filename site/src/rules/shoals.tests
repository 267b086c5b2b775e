import ./filter { Filter }

test "a seed always gives the same sea, and another seed gives another" {
  expect stock(7, 200) == stock(7, 200)
  expect stock(7, 200) != stock(8, 200)
}

test "every animal looks like its species, and is in or near the sea" (seed: Int) {
  for (traits, motion) in stock(seed, 100) {
    expect Filter.around(traits.species).shows(traits)
    expect motion.position.length() < corner.x * 1.6
  }
}

test "each species has about its share of the sea" {
  animals = stock(1, 10_000)
  for species in Species.all {
    count = animals.count(((traits, _)) => traits.species == species)
    expect (count - species.percent * 100).abs() < 120
  }
}
