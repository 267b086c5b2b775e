import ./bookmark { PassingTotal }
import ./samples { scoring }

// The player beats Snap with each of these totals in turn, and goes deeper between them.
pub fn dived(top: Depth, totals: [Int]) -> Dive {
  var dive = Dive(top)
  for total in totals {
    _ = dive.go_deeper()
    dive.ring_bell(scoring(total, total - 1))
  }

  dive
}

test "it takes first place, alone or tied, and 15,000 to go deeper" {
  (yours, snaps, passes) = each(
    (15_000, 0, true),
    (15_000, 15_000, true),
    (14_999, 0, false),
    (40_000, 40_001, false),
    (0, -5, false),
  )
  var dive = Dive(each(Depth.twilight, Depth.midnight))
  expect not dive.go_deeper()
  dive.ring_bell(scoring(yours, snaps))
  expect dive.go_deeper() == passes
  expect not dive.go_deeper()
}

test "passing all three depths completes a dive, which then offers nothing deeper" {
  dive = dived(:twilight, [42_517, 30_000, 20_000])
  expect dive.is_complete() and dive.sum() == 92_517 and dive.next_depth() is none
  expect dive.legs().map(leg => (leg.depth, leg.total))
    == [(:twilight, 42_517), (:midnight, 30_000), (:abyss, 20_000)]
}

test "a failed depth ends the dive and counts in its sum, but can't lower the best" {
  dive = dived(:twilight, [42_517, -3000, 20_000])
  expect dive.legs().map(leg => leg.total) == [42_517, -3000] and dive.sum() == 39_517
  expect not dive.is_complete() and dive.next_depth() is none
  expect [dive.best_with(42_517), dive.best_with(100), dive.best_with(none)]
    == [42_517, 39_517, 39_517]
}

test "practice can pass the Abyss, but completes no dive and sets no best" {
  dive = each(dived(:midnight, [50_000, 60_000]), dived(:abyss, [60_000]))
  expect dive.finish() == Finish { depth: :abyss, total: 60_000, is_first: true }
  expect dive.is_practice() and not dive.is_complete() and dive.legs().is_empty()
  expect dive.best_with(7) == 7 and dive.best_with(none) is none
}

fn mark(seed: Int, totals: List<PassingTotal>) -> Bookmark { Bookmark { seed, totals } }

test "a pass above the Abyss replaces whatever was kept, and resumes just as it would go deeper" {
  totals = each<List<PassingTotal>>([42_517], [15_000, 30_000])
  var dive = dived(:twilight, totals)
  kept = dive.bookmark_with(42, each(none, mark(7, [90_000, 90_000]), mark(42, [90_000])))
  expect kept == mark(42, totals) and dive.go_deeper()
  expect Dive.at_address(42, dive.depth, kept) == dive
}

test "only the address of the kept dive's sea and next depth resumes it" {
  (seed, depth) =
    each<(Int?, Depth)>((7, :midnight), (none, :midnight), (42, :twilight), (42, :abyss))
  expect Dive.at_address(seed, depth, mark(42, [42_517])) == Dive(depth)
  expect Dive.at_address(42, :midnight, each(none, mark(42, [42_517, 30_000]))) == Dive(:midnight)
}

test "a dive that's over or complete is forgotten, even if its last pass couldn't be kept" {
  expect dived(:twilight, [42_517, 0]).bookmark_with(42, mark(42, [42_517])) is none
  dive = dived(:twilight, [42_517, 30_000, each(0, 20_000)])
  expect dive.bookmark_with(42, each(mark(42, [42_517, 30_000]), mark(42, [42_517]))) is none
}

test "a dive that ends leaves another alone, even in the same sea" {
  kept = each(mark(7, [42_517]), mark(42, [42_518]), mark(42, [42_517, 29_000]))
  totals = each<List<Int>>([0], [42_517, 0], [42_517, 30_000, 0], [42_517, 30_000, 20_000])
  expect dived(:twilight, totals).bookmark_with(42, kept) == kept
}

test "losing the Twilight with the kept dive's own total doesn't forget that dive" {
  var dive = Dive(:twilight)
  dive.ring_bell(scoring(42_517, 50_000))
  expect dive.bookmark_with(42, mark(42, [42_517])) == mark(42, [42_517])
}

test "practice is never kept, and never changes what is" {
  kept = each(none, mark(42, [42_517]), mark(42, [42_517, 30_000]))
  dive = dived(each(Depth.midnight, Depth.abyss), [each(0, 42_517)])
  expect dive.bookmark_with(42, kept) == kept
}
