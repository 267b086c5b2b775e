// The eight kinds of animal, and the traits that a filter can tell them apart by.

pub const top_level = 99

// How much of a trait an animal has.
pub type Level = u8 where it <= top_level

// The levels from `low` to `high`, with both ends included.
pub data Span { low: Int = 0, high: Int = top_level } where low <= high

pub fn Span.new(low: Int, high: Int) -> Span {
  require low <= high

  Span { low, high }
}

pub fn Span.has(self, level: Int) -> Bool { @low <= level <= @high }

// Every food overlaps some junk in all three traits, so the obvious filter is never a clean one.
// `percent` is a species' share of the sea, and `pace` is how fast it swims when it's left alone.
pub table Species | label: Str | is_food: Bool | percent: Int | size: Span | glow: Span
    | richness: Span | pace: F64 {
  copepod     | "Copepods"    | true  | 20 | Span(2, 24)  | Span(5, 40)  | Span(25, 60) | 4.5
  krill       | "Krill"       | true  | 16 | Span(18, 42) | Span(35, 70) | Span(35, 75) | 5.0
  shrimp      | "Shrimp"      | true  | 8  | Span(42, 70) | Span(10, 48) | Span(50, 90) | 5.5
  lanternfish | "Lanternfish" | true  | 3  | Span(68, 98) | Span(50, 85) | Span(62, 99) | 6.0
  sparkle     | "Sparkles"    | false | 22 | Span(0, 28)  | Span(55, 99) | Span(0, 45)  | 1.0
  salp        | "Salps"       | false | 17 | Span(15, 65) | Span(0, 35)  | Span(0, 62)  | 1.2
  fireworm    | "Fireworms"   | false | 8  | Span(30, 65) | Span(38, 90) | Span(60, 99) | 4.0
  jelly       | "Jellies"     | false | 6  | Span(62, 99) | Span(60, 99) | Span(20, 82) | 1.5
}

expect Species.all.sum(species => species.percent) == 100
