test "a span includes both of its ends" {
  filter = Filter { glow: Span(20, 30) }
  glows: List<Level> = [19, 20, 30, 31]
  shown = glows.filter(glow => filter.shows(Traits { species: :salp, size: 5, glow, richness: 90 }))
  expect shown == [20, 30]
}

test "every food has a lookalike that's junk" {
  for food in Species.all.filter(species => species.is_food) {
    expect Species.all.any(other => not other.is_food and look_alike(food, other))
  }
}

fn look_alike(one: Species, other: Species) -> Bool {
  (a, b) = (Filter.around(one), Filter.around(other))
  Trait.all.all(
    kind => a.span(kind).low <= b.span(kind).high and b.span(kind).low <= a.span(kind).high
  )
}
