// The three depths of a sea, from the top down. `number` is how the address names one.
pub table Depth | label: Str     | number: Int | has_mimics: Bool {
  twilight      | "The Twilight" | 1           | false
  midnight      | "The Midnight" | 2           | true
  abyss         | "The Abyss"    | 3           | true
}
