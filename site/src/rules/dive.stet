// A dive is up to three contests, each a depth below the last.
import ./contestant { Contestant }
import ./depth { Depth }
import ./remembered_dive { RememberedDive }
import ./sea { Gulp }
import ./standings { earned, highest_total }

pub const target = 15_000

// How the player stood at a contest's bell.
pub data Finish { depth: Depth, total: Int, is_first: Bool }

pub fn Finish.of(depth: Depth, gulps: [Gulp]) -> Finish {
  claim result.depth == depth and result.total == earned(gulps, :you)
  claim result.is_first == (every other: Contestant { earned(gulps, other) <= earned(gulps, :you) })

  Finish {
    depth,
    total: standings.total_of(gulps, :you),
    is_first: standings.place_of(gulps, :you) == 1,
  }
}

pub fn Finish.is_pass(self) -> Bool {
  claim result == (@is_first and @total >= 15_000)

  @is_first and @total >= target
}

// It began at `top` and has come down to `depth`. Unless it began in the Twilight, it's only
// practice.
pub type Dive {
  top: Depth,
  pub readonly depth: Depth,
  finishes: List<Finish>,

  // From a pass to the next start, this is the browser's copy, which any tab could use. It's none
  // if the page has the only copy.
  pub readonly remembered: RememberedDive? = none,
}
  // Each depth on the way has one finish, in order, and so has this one once its bell has rung.
  claim Int(@top) <= Int(@depth) and 0 <= @finishes.size - (Int(@depth) - Int(@top)) <= 1
  claim every index, finish in @finishes { Int(finish.depth) == Int(@top) + index }
  // Nobody gets below a depth without passing it.
  claim every finish in @finishes { finish.depth == @depth or finish.is_pass() }
  // Any pass can be remembered.
  claim every finish in @finishes { finish.total <= highest_total }
  // The browser's copy has every total so far, so none is left over from before the latest contest.
  // A dive that has failed has no such copy.
  claim if @remembered is some(own) {
    @top is :twilight
      and own.totals.size == @finishes.size
      and (every index, finish in @finishes {
        own.totals[index] == finish.total and finish.is_pass()
      })
  }
  // Practice stays practice, and no finish is ever replaced.
  claim every method {
    @top == old @top
      and @finishes.size >= old @finishes.size
      and (every index, finish in old @finishes { @finishes[index] == finish })
  }

pub fn Dive.new(depth: Depth) -> Dive {
  claim result.depth == depth and result.finish() is none
  claim result.is_practice() == (depth is not :twilight) and result.remembered is none

  Dive { top: depth, depth, finishes: [] }
}

pub fn Dive.resumed(remembered: RememberedDive) -> Dive {
  claim not result.is_practice()
    and result.depth == remembered.next_depth()
    and result.finish() is none
  claim result.remembered == remembered and result.counted_finishes().size == remembered.totals.size
  claim every index, finish in result.counted_finishes() {
    finish.total == remembered.totals[index]
  }

  finishes = List.filled_by(remembered.totals.size, index => Finish {
    depth: Depth.all[index],
    total: remembered.totals[index],
    is_first: true,
  })

  Dive { top: :twilight, depth: remembered.next_depth(), finishes, remembered }
}

// What an address opens. `seed` is none if it names no sea.
pub fn Dive.at_address(seed: Int?, depth: Depth, remembered: RememberedDive?) -> Dive {
  claim result.depth == depth and result.finish() is none
  claim if remembered is some(dive) and seed == dive.seed and Int(depth) == dive.totals.size {
    result == Dive.resumed(dive)
  } else {
    result.counted_finishes().is_empty() and result.is_practice() == (depth is not :twilight)
  }

  match remembered {
    some(dive) if seed == dive.seed and depth == dive.next_depth() => Dive.resumed(dive)
    else => Dive(depth)
  }
}

pub fn Dive.is_practice(self) -> Bool { @top is not :twilight }

// Whether the browser's copy has been used or replaced, now that it remembers `latest`.
pub fn Dive.has_lapsed(self, latest: RememberedDive?) -> Bool {
  @remembered is not none and @remembered != latest
}

// What's left when a try is lost. Its totals are gone, so a deep contest is only practice.
pub fn Dive.given_up(self) -> Dive { Dive(@depth) }

// The dive whose contest begins. `taken` is the remembered dive that this page has just taken from
// the browser, if it got one.
pub fn Dive.started(self, taken: RememberedDive?) -> Dive {
  claim result.depth == @depth and result.remembered is none
  claim if @remembered is none or taken == @remembered {
    result.is_practice() == @is_practice() and result.counted_finishes() == @counted_finishes()
  } else {
    result == Dive(@depth)
  }

  if @has_lapsed(taken) { @given_up() } else { Dive { ..self, remembered: none } }
}

// How the contest at this depth ended. It's none until the bell.
pub fn Dive.finish(self) -> Finish? { @finishes.get(Int(@depth) - Int(@top)) }

// Only the first bell at each depth counts.
pub fn Dive.ring_bell(edit self, gulps: [Gulp]) {
  // A contest can't count unless its start took the browser's copy.
  require @remembered is none or @finish() is not none
  claim @depth == old @depth
  claim if old @finish() is none {
    @finish() == Finish.of(@depth, gulps)
  } else {
    identical(self, old self)
  }

  if @finish() is none { @finishes.push(Finish.of(@depth, gulps)) }
}

// The depth that's on offer, if this one has been passed and isn't the last.
pub fn Dive.next_depth(self) -> Depth? {
  claim (result is not none) == (@has_passed() and @depth is not :abyss)
  claim if result is some(next) { Int(next) == Int(@depth) + 1 }

  if @has_passed() { @depth.below() } else { none }
}

fn Dive.has_passed(self) -> Bool { @finish() is some(finish) and finish.is_pass() }

// Returns false if there's no depth on offer.
pub fn Dive.go_deeper(edit self) -> Bool {
  claim result == (old @next_depth() is not none) and @remembered == old @remembered
  claim if result {
    @depth == old @next_depth() and @finish() is none
  } else {
    identical(self, old self)
  }

  @depth = @next_depth() else return false
  true
}

pub fn Dive.is_complete(self) -> Bool {
  claim result
    == (@counted_finishes().size == 3 and @counted_finishes().all(finish => finish.is_pass()))

  not @is_practice() and @depth is :abyss and @has_passed()
}

// The finishes that count toward the sum. Practice has none.
pub fn Dive.counted_finishes(self) -> List<Finish> {
  claim result.size == if @is_practice() { 0 } else { Int(@depth) + Int(@finish() is not none) }
  claim every index, finish in result { Int(finish.depth) == index }
  claim every index, finish in result { index == result.size - 1 or finish.is_pass() }
  claim if not @is_practice() and @finish() is some(latest) { result.last() == latest }

  if @is_practice() { [] } else { @finishes }
}

// Whether it has a total to lose, as it has from the Twilight's bell on. Practice never has.
pub fn Dive.is_under_way(self) -> Bool { not @counted_finishes().is_empty() }

pub fn Dive.sum(self) -> Int { @counted_finishes().sum(finish => finish.total) }

// What the `best` dive becomes at a bell.
pub fn Dive.best_with(self, best: Int?) -> Int? {
  claim result == best or result == @counted_finishes().sum(finish => finish.total)
  claim if not @is_practice() and @finish() is not none {
    result is some(after) and after >= @counted_finishes().sum(finish => finish.total)
  }

  // Practice never changes the best dive, and nothing ever lowers it.
  claim if @is_practice() { result == best }
  claim if best is some(before) { result is some(after) and after >= before }

  if @counted_finishes().is_empty() { best } else { max(best else @sum(), @sum()) }
}

// The same dive, with a copy for the browser to remember if it has just passed a depth in sea
// `seed`.
pub fn Dive.as_remembered(self, seed: Int, id: Str) -> Dive {
  claim never panics
  claim result.depth == @depth
    and result.finish() == @finish()
    and result.counted_finishes() == @counted_finishes()

  // Only a pass with a depth below it is remembered, and never one in practice.
  claim if not @is_practice() and @next_depth() is not none {
    result.remembered is some(own)
      and own.seed == seed
      and own.id == id
      and own.totals.size == @counted_finishes().size
      and (every index, finish in @counted_finishes() { own.totals[index] == finish.total })
  } else {
    identical(result, self)
  }

  if @is_practice() or @next_depth() is none { return self }
  Dive {
    ..self,
    remembered: RememberedDive { seed, totals: @finishes.map(finish => finish.total), id },
  }
}

// Nothing is lost by leaving after a pass. The address of the same sea and the next depth opens a
// dive with the very same finishes, and so does its start.
pub proof fn resumes_as_it_was_left(left: Dive, seed: Int, id: Str, depth: Depth) {
  require not left.is_practice() and left.next_depth() == depth

  spec remembered = left.as_remembered(seed, id).remembered
  spec back = Dive.at_address(seed, depth, remembered)
  claim not back.is_practice() and back.depth == depth and back.finish() is none
  claim back.counted_finishes() == left.counted_finishes()
    and back.started(remembered).counted_finishes() == left.counted_finishes()
}

// No depth is tried twice. Once a remembered dive has gone from the browser, a page that was
// waiting with it gets only practice, whatever is remembered instead.
pub proof fn has_one_try(waiting: Dive, instead: RememberedDive?) {
  require waiting.remembered is not none
    and waiting.finish() is none
    and instead != waiting.remembered

  claim waiting.started(instead).is_practice()
}
