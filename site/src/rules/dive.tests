import ./remembered_dive { PassingTotal }
import ./samples { scoring }

// The player beats Snap with each of these totals in turn, and goes deeper between them.
pub fn dived(top: Depth, totals: [Int]) -> Dive {
  var dive = Dive(top)
  for total in totals {
    _ = dive.go_deeper()
    dive.ring_bell(scoring(total, total - 1))
  }

  dive
}

test "it takes first place, alone or tied, and 15,000 to go deeper" {
  (yours, snaps, passes) = each(
    (15_000, 0, true),
    (15_000, 15_000, true),
    (14_999, 0, false),
    (40_000, 40_001, false),
    (0, -5, false),
  )
  var dive = Dive(each(Depth.twilight, Depth.midnight))
  expect not dive.go_deeper()
  dive.ring_bell(scoring(yours, snaps))
  expect dive.go_deeper() == passes
  expect not dive.go_deeper()
}

test "passing all three depths completes a dive, which then offers nothing deeper" {
  dive = dived(:twilight, [42_517, 30_000, 20_000])
  expect dive.is_complete() and dive.sum() == 92_517 and dive.next_depth() is none
  expect dive.counted_finishes().map(finish => (finish.depth, finish.total))
    == [(:twilight, 42_517), (:midnight, 30_000), (:abyss, 20_000)]
}

test "a failed depth ends the dive and counts in its sum, but can't lower the best" {
  dive = dived(:twilight, [42_517, -3000, 20_000])
  expect dive.counted_finishes().map(finish => finish.total) == [42_517, -3000]
    and dive.sum() == 39_517
  expect not dive.is_complete() and dive.next_depth() is none
  expect [dive.best_with(42_517), dive.best_with(100), dive.best_with(none)]
    == [42_517, 39_517, 39_517]
}

test "practice can pass the Abyss, but completes no dive and sets no best" {
  dive = each(dived(:midnight, [50_000, 60_000]), dived(:abyss, [60_000]))
  expect dive.finish() == Finish { depth: :abyss, total: 60_000, is_first: true }
  expect dive.is_practice() and not dive.is_complete() and dive.counted_finishes().is_empty()
  expect dive.best_with(7) == 7 and dive.best_with(none) is none
}

fn remembered_in(seed: Int, totals: List<PassingTotal>) -> RememberedDive {
  RememberedDive { seed, totals }
}

test "a pass above the Abyss is remembered, and resumes just as it would go deeper" {
  totals = each<List<PassingTotal>>([42_517], [15_000, 30_000])
  var dive = dived(:twilight, totals).as_remembered(42, "")
  expect dive.remembered == remembered_in(42, totals) and dive.go_deeper()
  expect Dive.at_address(42, dive.depth, dive.remembered) == dive
}

test "only the address of the remembered dive's sea and next depth resumes it" {
  (seed, depth) =
    each<(Int?, Depth)>((7, :midnight), (none, :midnight), (42, :twilight), (42, :abyss))
  expect Dive.at_address(seed, depth, remembered_in(42, [42_517])) == Dive(depth)
  expect Dive.at_address(42, :midnight, each(none, remembered_in(42, [42_517, 30_000])))
    == Dive(:midnight)
}

test "a start that took its own remembered dive is part of it, and with any other is practice" {
  own = remembered_in(42, [42_517])
  waiting = Dive.resumed(own)
  expect waiting.started(own).sum() == 42_517 and waiting.started(own).remembered is none

  other = each(
    none,
    remembered_in(7, [42_517]),
    remembered_in(42, [42_517, 30_000]),
    RememberedDive { ..own, id: "twin" },
  )
  expect waiting.has_lapsed(other) and waiting.started(other) == Dive(:midnight)
}

test "a dive is under way once a contest has counted, and practice never is" {
  expect not Dive(:twilight).is_under_way() and not dived(:midnight, [42_517]).is_under_way()
  expect Dive.resumed(remembered_in(42, [42_517])).is_under_way()
}

test "a dive that the browser couldn't save goes on, whatever it remembers" {
  var dive = dived(:twilight, [42_517])
  expect dive.go_deeper() and dive.started(each(none, remembered_in(7, [20_000]))) == dive
}

test "a dive that's over or complete leaves nothing to remember" {
  totals = each<List<Int>>([0], [42_517, 0], [42_517, 30_000, 0], [42_517, 30_000, 20_000])
  expect dived(:twilight, totals).as_remembered(42, "").remembered is none
}

test "losing the Twilight with a passing total leaves nothing to remember" {
  var dive = Dive(:twilight)
  dive.ring_bell(scoring(42_517, 50_000))
  expect dive.as_remembered(42, "").remembered is none
}

test "practice is never remembered" {
  dive = dived(each(Depth.midnight, Depth.abyss), [each(0, 42_517)])
  expect dive.as_remembered(42, "").remembered is none
}
