test "a seed always gives the same sea, and another seed gives another" {
  expect stock(7, 200) == stock(7, 200)
  expect stock(7, 200) != stock(8, 200)
}

test "each depth of a sea has animals of its own, which are always the same" (seed: Int) {
  places = Depth.all.map(depth => stock(seed, 20, depth: depth).map(((_, motion)) => motion))
  expect places[0] != places[1] and places[1] != places[2] and places[0] != places[2]
  for depth in Depth.all {
    expect stock(seed, 20, depth: depth) == stock(seed, 20, depth: depth)
  }
}

test "every animal looks like its species, and is in or near the sea" (seed: Int) {
  for (traits, motion) in stock(seed, 100) {
    expect Filter.around(traits.species).shows(traits)
    expect motion.position.length() < corner.x * 1.6
  }
}

test "each species has about its share of the sea" {
  animals = stock(1, 10_000, depth: each(Depth.all))
  for species in Species.all {
    count = animals.count(((traits, _)) => traits.species == species)
    expect (count - species.percent * 100).abs() < 120
  }
}
