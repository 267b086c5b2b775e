import ./rules/depth { Depth }
import ./rules/dive { dived }
import ./rules/samples { gulp_by, scoring }

test "eels are ranked by their totals, and those that tie share a place" {
  gulps = [
    gulp_by(:you, food: 50, junk: 10),
    gulp_by(:barrel, food: 300, junk: 20),
    gulp_by(:morag, food: 900, junk: 600),
    gulp_by(:barrel, food: 150, junk: 30),
  ]
  expect rows_of(gulps) == [
    Row { place: 1, eel: "Morag", food: 900, junk: -600, water: -100, total: 200 },
    Row { place: 1, eel: "Barrel", food: 450, junk: -50, water: -200, total: 200 },
    Row { place: 3, eel: "Snap", food: 0, junk: 0, water: 0, total: 0 },
    Row { place: 4, eel: "You", food: 50, junk: -10, water: -100, total: -60 },
  ]
  expect verdict(gulps) == "Morag and Barrel tie"
}

expect verdict([gulp_by(:you, food: 101)]) == "You win!"
expect verdict([gulp_by(:you, food: 101), gulp_by(:snap, food: 102)]) == "Snap wins"

test "the results say what was passed, or just what was lacking" {
  (depth, yours, snaps, said) = each(
    (Depth.twilight, 15_000, 15_000, "You passed the Twilight."),
    (Depth.twilight, 14_999, 0, "You needed 15,000. The dive is over."),
    (Depth.twilight, 15_000, 15_001, "You needed first place. The dive is over."),
    (Depth.twilight, 14_999, 15_000, "You needed first place and 15,000. The dive is over."),
    (Depth.midnight, 0, 0, "You needed 15,000. That was practice."),
    (Depth.abyss, 20_000, 0, "You passed the Abyss, in practice."),
  )
  var dive = Dive(depth)
  dive.ring_bell(scoring(yours, snaps))
  expect outcome(dive) == said
}

expect outcome(dived(:twilight, [42_517, 30_000])) == "You passed the Midnight."
expect outcome(dived(:twilight, [42_517, 30_000, 20_000])).starts_with("Dive complete!")

expect hunt_report(-5, 2000) == "There's +2,000 still out there. Tap the frozen sea to hunt for it."
expect hunt_report(1999, 2000).contains("This is 99% of it.")
expect hunt_report(2001, 2000).starts_with("Sharp eyes!")
expect hunt_report(-300, 0) == "We found nothing left that's worth a gulp."
