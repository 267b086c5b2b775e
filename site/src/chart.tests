// It has 10 copepods, 30 shrimp and 5 salps.
const haul = Haul { food: 400, junk: 200, water: 200, counts: [10, 0, 30, 0, 0, 5, 0, 0] }

expect Part.all.map(part => part.figure(haul)) == ["+400", "−200", "−200"]

test "the wedges share the circle by their points" {
  wedges = Part.all.map(part => (part.wedge(haul).from, part.wedge(haul).to))
  expect wedges == [(0.0, 0.5), (0.5, 0.75), (0.75, 1.0)]
}

test "every animal sits in its own wedge, and in its own species' band" (id: Size) {
  (copepod, shrimp) = (band_of(:copepod, haul).seat(id), band_of(:shrimp, haul).seat(id))
  expect copepod.x > -1e-9 and shrimp.x > -1e-9

  // The innermost quarter of the ring's area ends at a radius of 0.568.
  expect 0.399 < copepod.length() < 0.569 and 0.567 < shrimp.length() < 0.901

  salp = band_of(:salp, haul).seat(id)
  expect salp.x < 1e-9 and salp.y > -1e-9
}
