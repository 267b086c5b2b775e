import ./census { Census, levels_per_bar }
import ./sea { Sea }
import ./shoals

const deep_levels = [Depth.midnight, Depth.abyss]

fn mimicry_in(seed: Int, depth: Depth) -> Mimicry {
  Mimicry.of(seed, depth) else panic("the deep has mimics")
}

expect Mimicry.of(42, :twilight) is none
expect Species.all.all(species => button_filter(species, none) == Filter.around(species))
expect Species.all.filter_map(food_copied_by) == foods

test "a mimic covers one end of its food's tell, and the clean filter has the rest" {
  dim = Mimicry { tells: [Tell { kind: :glow, end: :low }; 4] }
  expect button_filter(:fireworm, dim) == Filter { ..Filter.around(:shrimp), glow: Span(10, 26) }
  expect dim.clean_filter(:shrimp) == Filter { ..Filter.around(:shrimp), glow: Span(27, 48) }

  big = Mimicry { tells: [Tell { kind: :size, end: :high }; 4] }
  expect button_filter(:salp, big) == Filter { ..Filter.around(:krill), size: Span(32, 42) }
  expect big.clean_filter(:krill) == Filter { ..Filter.around(:krill), size: Span(18, 31) }
}

test "no food keeps its tell from the Midnight to the Abyss" (seed: Int) {
  (above, below) = (mimicry_in(seed, :midnight), mimicry_in(seed, :abyss))
  expect foods.all(food => above.tells[Int(food)] != below.tells[Int(food)])
}

test "over seas 1 to 20, every food has its tell in several traits and at both ends" {
  (depth, food) = (each(deep_levels), each(foods))
  tells = List.filled_by(20, index => mimicry_in(index + 1, depth).tells[Int(food)])
  expect Set.of(tells.map(tell => tell.kind)).size >= 2
  expect Set.of(tells.map(tell => tell.end)).size == 2
}

// The share of what's lit that's food is over or under this `percent` by so much.
fn food_beyond(census: Census, percent: Int) -> Int {
  foods.sum(food => census.shown_of(food)) * 100 - census.shown() * percent
}

test "in seas 1 to 20 a food's button is at most 60% food, and its clean filter at least 90%" {
  set_time_limit(120s)
  (seed, depth) = (each(1..=20), each(deep_levels))
  (animals, mimicry) =
    (Sea(shoals.stock(seed, 100_000, depth: depth)).animals, mimicry_in(seed, depth))
  for species in Species.all {
    all = animals.count(animal => animal.traits.species == species)
    by_button = Census.of(animals, button_filter(species, mimicry))
    expect all > 2000 and by_button.shown_of(species) == all
    if not species.is_food { continue }

    clean = Census.of(animals, mimicry.clean_filter(species))
    expect food_beyond(by_button, 60) <= 0
    expect food_beyond(clean, 90) >= 0 and clean.shown_of(species) * 3 >= all
  }
}

test "however few the animals, each is lit by its button, and each clean filter is clean" (
  seed: Int,
  population: u8,
) {
  depth = each(deep_levels)
  (animals, mimicry) =
    (Sea(shoals.stock(seed, population, depth: depth)).animals, mimicry_in(seed, depth))
  expect animals.all(animal => button_filter(animal.traits.species, mimicry).shows(animal.traits))
  for food in foods {
    clean = Census.of(animals, mimicry.clean_filter(food))
    expect food_beyond(clean, 100) == 0
    expect clean.shown_of(food) * 3 >= animals.count(animal => animal.traits.species == food)
  }
}

// A player presses a food's button, and looks along each histogram's span for a half that has ten
// times the junk of the other.
fn tells_read_from(census: Census, food: Species) -> List<Tell> {
  all_tells.filter(tell => {
    Span { low, high } = Filter.around(food).span(tell.kind)
    bars = census.histograms[Int(tell.kind)][low / levels_per_bar..high / levels_per_bar + 1]
    lower = bars[..bars.size / 2].sum(bar => bar.junk)
    upper = bars[(bars.size + 1) / 2..].sum(bar => bar.junk)
    if tell.end is :low { lower > 10 * upper } else { upper > 10 * lower }
  })
}

test "the histograms show each food's tell, and no false one" {
  set_time_limit(120s)
  (seed, depth) = (each(1..=20), each(deep_levels))
  animals = Sea(shoals.stock(seed, 20_000, depth: depth)).animals
  for food in foods {
    expect tells_read_from(Census.of(animals, Filter.around(food)), food)
      == [mimicry_in(seed, depth).tells[Int(food)]]
  }
}
