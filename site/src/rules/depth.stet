// The three depths of a sea, from the top down. `number` is how the address names one, and
// `patience` scales how long a look rivals take before they charge.
pub table Depth | label: Str     | number: Int | has_mimics: Bool | patience: F64 {
  twilight      | "The Twilight" | 1           | false            | 1.0
  midnight      | "The Midnight" | 2           | true             | 1.0
  abyss         | "The Abyss"    | 3           | true             | 0.5
}
