// The three depths of a sea, from the top down. `number` is how the address names one, and
// `patience` scales how long a look rivals take before they charge.
pub table Depth | label: Str     | number: Int | has_mimics: Bool | patience: F64 {
  twilight      | "The Twilight" | 1           | false            | 1.0
  midnight      | "The Midnight" | 2           | true             | 1.0
  abyss         | "The Abyss"    | 3           | true             | 0.5
}

pub fn Depth.below(self) -> Depth? { Depth.all.get(Int(self) + 1) }

// Any other `number`, or none, is the Twilight.
pub fn Depth.numbered(number: Str?) -> Depth {
  Depth.all.first_where(depth => number == "{depth.number}") else :twilight
}

expect ["1", "2", "3"].map(number => Depth.numbered(number)) == Depth.all
expect Depth.numbered(each<Str?>(none, "", "0", "4", "-1", "2.5", "deep")) == :twilight
