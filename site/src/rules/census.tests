import ./animal { Motion }
import ./samples { salp, shrimp }
import ./species { Span }
import ./vector { Vector }

const still = Motion { position: Vector {} }

const four_animals = [
  Animal { traits: shrimp, motion: still },
  Animal { traits: shrimp, motion: still },
  Animal { traits: salp, motion: still },
  Animal { traits: shrimp, motion: still, fate: :eaten(0) },
]

test "the eaten aren't counted" {
  census = Census.of(four_animals, Filter {})
  expect (census.swimming, census.shown(), census.shown_of(:shrimp)) == (3, 3, 2)
  expect census.food_percent() == 66
}

test "a histogram ignores its own span, and obeys the other two" {
  census = Census.of(four_animals, Filter { size: Span(40, 60) })
  [sizes, glows, _] = census.histograms
  expect (sizes[6], sizes[12]) == (Bar { junk: 1 }, Bar { food: 2 })
  expect (glows[2], glows[5]) == (Bar {}, Bar { food: 2 })
}

expect Census.of(four_animals, Filter { size: Span(0, 0) }).food_percent() is none
