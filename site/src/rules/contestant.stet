// The four eels in the contest.
pub table Contestant | label: Str {
  you                | "You"
  snap               | "Snap"
  morag              | "Morag"
  barrel             | "Barrel"
}
