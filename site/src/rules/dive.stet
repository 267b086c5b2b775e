// A dive is up to three contests, each a depth below the last.
import ./bookmark { Bookmark }
import ./contestant { Contestant }
import ./depth { Depth }
import ./sea { Gulp }
import ./standings { earned, highest_total }

pub const target = 15_000

// How the player stood at a contest's bell.
pub data Finish { depth: Depth, total: Int, is_first: Bool }

pub fn Finish.of(depth: Depth, gulps: [Gulp]) -> Finish {
  claim result.depth == depth and result.total == earned(gulps, :you)
  claim result.is_first == (every other: Contestant { earned(gulps, other) <= earned(gulps, :you) })

  Finish {
    depth,
    total: standings.total_of(gulps, :you),
    is_first: standings.place_of(gulps, :you) == 1,
  }
}

pub fn Finish.is_pass(self) -> Bool {
  claim result == (@is_first and @total >= 15_000)

  @is_first and @total >= target
}

// It began at `top` and has come down to `depth`. Unless it began in the Twilight, it's only
// practice.
pub type Dive {
  top: Depth,
  pub readonly depth: Depth,
  finishes: List<Finish>,

  // From a pass to the next start, this is the browser's copy, which any tab could use. It's none
  // if the page has the only copy.
  pub readonly bookmark: Bookmark? = none,
}
  // Each depth on the way has one finish, in order, and so has this one once its bell has rung.
  claim Int(@top) <= Int(@depth) and 0 <= @finishes.size - (Int(@depth) - Int(@top)) <= 1
  claim every index, finish in @finishes { Int(finish.depth) == Int(@top) + index }
  // Nobody gets below a depth without passing it.
  claim every finish in @finishes { finish.depth == @depth or finish.is_pass() }
  // Any pass can be kept in a bookmark.
  claim every finish in @finishes { finish.total <= highest_total }
  // A bookmark has every total so far, so none is left over from before the latest contest. A dive
  // that has failed has none.
  claim if @bookmark is some(mark) {
    @top is :twilight
      and mark.totals.size == @finishes.size
      and (every index, finish in @finishes {
        mark.totals[index] == finish.total and finish.is_pass()
      })
  }
  // Practice stays practice, and no finish is ever replaced.
  claim every method {
    @top == old @top
      and @finishes.size >= old @finishes.size
      and (every index, finish in old @finishes { @finishes[index] == finish })
  }

pub fn Dive.new(depth: Depth) -> Dive {
  claim result.depth == depth and result.finish() is none
  claim result.is_practice() == (depth is not :twilight) and result.bookmark is none

  Dive { top: depth, depth, finishes: [] }
}

pub fn Dive.resumed(kept: Bookmark) -> Dive {
  claim not result.is_practice() and result.depth == kept.next_depth() and result.finish() is none
  claim result.bookmark == kept and result.legs().size == kept.totals.size
  claim every index, leg in result.legs() { leg.total == kept.totals[index] }

  finishes = List.filled_by(kept.totals.size, index => Finish {
    depth: Depth.all[index],
    total: kept.totals[index],
    is_first: true,
  })

  Dive { top: :twilight, depth: kept.next_depth(), finishes, bookmark: kept }
}

// What an address opens. `seed` is none if it names no sea.
pub fn Dive.at_address(seed: Int?, depth: Depth, kept: Bookmark?) -> Dive {
  claim result.depth == depth and result.finish() is none
  claim if kept is some(mark) and seed == mark.seed and Int(depth) == mark.totals.size {
    result == Dive.resumed(mark)
  } else {
    result.legs().is_empty() and result.is_practice() == (depth is not :twilight)
  }

  match kept {
    some(mark) if seed == mark.seed and depth == mark.next_depth() => Dive.resumed(mark)
    else => Dive(depth)
  }
}

pub fn Dive.is_practice(self) -> Bool { @top is not :twilight }

// Whether the browser's copy has been used or replaced, now that it remembers `kept`.
pub fn Dive.has_lapsed(self, kept: Bookmark?) -> Bool {
  @bookmark is not none and @bookmark != kept
}

// What's left when a try is lost. Its totals are gone, so a deep contest is only practice.
pub fn Dive.given_up(self) -> Dive { Dive(@depth) }

// The dive whose contest begins. `taken` is the bookmark that this page has just taken from the
// browser, if it got one.
pub fn Dive.started(self, taken: Bookmark?) -> Dive {
  claim result.depth == @depth and result.bookmark is none
  claim if @bookmark is none or taken == @bookmark {
    result.is_practice() == @is_practice() and result.legs() == @legs()
  } else {
    result == Dive(@depth)
  }

  if @has_lapsed(taken) { @given_up() } else { Dive { ..self, bookmark: none } }
}

// How the contest at this depth ended. It's none until the bell.
pub fn Dive.finish(self) -> Finish? { @finishes.get(Int(@depth) - Int(@top)) }

// Only the first bell at each depth counts.
pub fn Dive.ring_bell(edit self, gulps: [Gulp]) {
  // A contest can't count unless its start took the bookmark.
  require @bookmark is none or @finish() is not none
  claim @depth == old @depth
  claim if old @finish() is none {
    @finish() == Finish.of(@depth, gulps)
  } else {
    identical(self, old self)
  }

  if @finish() is none { @finishes.push(Finish.of(@depth, gulps)) }
}

// The depth that's on offer, if this one has been passed and isn't the last.
pub fn Dive.next_depth(self) -> Depth? {
  claim (result is not none) == (@has_passed() and @depth is not :abyss)
  claim if result is some(next) { Int(next) == Int(@depth) + 1 }

  if @has_passed() { @depth.below() } else { none }
}

fn Dive.has_passed(self) -> Bool { @finish() is some(finish) and finish.is_pass() }

// Returns false if there's no depth on offer.
pub fn Dive.go_deeper(edit self) -> Bool {
  claim result == (old @next_depth() is not none) and @bookmark == old @bookmark
  claim if result {
    @depth == old @next_depth() and @finish() is none
  } else {
    identical(self, old self)
  }

  @depth = @next_depth() else return false
  true
}

pub fn Dive.is_complete(self) -> Bool {
  claim result == (@legs().size == 3 and @legs().all(leg => leg.is_pass()))

  not @is_practice() and @depth is :abyss and @has_passed()
}

// The contests that count toward the sum. Practice has none.
pub fn Dive.legs(self) -> List<Finish> {
  claim result.size == if @is_practice() { 0 } else { Int(@depth) + Int(@finish() is not none) }
  claim every index, leg in result { Int(leg.depth) == index }
  claim every index, leg in result { index == result.size - 1 or leg.is_pass() }
  claim if not @is_practice() and @finish() is some(finish) { result.last() == finish }

  if @is_practice() { [] } else { @finishes }
}

pub fn Dive.sum(self) -> Int { @legs().sum(leg => leg.total) }

// What the `best` dive becomes at a bell.
pub fn Dive.best_with(self, best: Int?) -> Int? {
  claim result == best or result == @legs().sum(leg => leg.total)
  claim if not @is_practice() and @finish() is not none {
    result is some(after) and after >= @legs().sum(leg => leg.total)
  }

  // Practice never changes the best dive, and nothing ever lowers it.
  claim if @is_practice() { result == best }
  claim if best is some(before) { result is some(after) and after >= before }

  if @legs().is_empty() { best } else { max(best else @sum(), @sum()) }
}

// The same dive, with a bookmark for the browser to keep if it has just passed a depth in sea
// `seed`.
pub fn Dive.bookmarked(self, seed: Int, id: Str) -> Dive {
  claim never panics
  claim result.depth == @depth and result.finish() == @finish() and result.legs() == @legs()

  // Only a pass with a depth below it is remembered, and never one in practice.
  claim if not @is_practice() and @next_depth() is not none {
    result.bookmark is some(mark)
      and mark.seed == seed
      and mark.id == id
      and mark.totals.size == @legs().size
      and (every index, leg in @legs() { mark.totals[index] == leg.total })
  } else {
    identical(result, self)
  }

  if @is_practice() or @next_depth() is none { return self }
  Dive { ..self, bookmark: Bookmark { seed, totals: @finishes.map(leg => leg.total), id } }
}

// Nothing is lost by leaving after a pass. The address of the same sea and the next depth opens a
// dive with the very same finishes, and so does its start.
pub proof fn resumes_as_it_was_left(left: Dive, seed: Int, id: Str, depth: Depth) {
  require not left.is_practice() and left.next_depth() == depth

  spec kept = left.bookmarked(seed, id).bookmark
  spec back = Dive.at_address(seed, depth, kept)
  claim not back.is_practice() and back.depth == depth and back.finish() is none
  claim back.legs() == left.legs() and back.started(kept).legs() == left.legs()
}

// No depth is tried twice. Once a bookmark has gone from the browser, a page that was waiting with
// it gets only practice, whatever is remembered instead.
pub proof fn has_one_try(waiting: Dive, instead: Bookmark?) {
  require waiting.bookmark is not none and waiting.finish() is none and instead != waiting.bookmark

  claim waiting.started(instead).is_practice()
}
