// The page's way in to the rules. These functions run as Wasm, and the contest stays there, so its
// hundred thousand animals are never copied.
import ./camera { Camera }
import ./light/exposure
import ./rules/census { Census }
import ./rules/contest { Contest, gulps_taken, longest_step_ms }
import ./rules/contestant { Contestant }
import ./rules/depth { Depth }
import ./rules/eel { Orders }
import ./rules/filter { Filter }
import ./rules/hindsight { Mouthful }
import ./rules/mimicry { Mimicry }
import ./rules/mouth { Haul, Mouth }
import ./rules/promises { all_gulped_as_drawn, follows, kept_time, obeyed_the_grip }
import ./rules/punctuality { rivals_are_on_time }
import ./rules/sea { Sea }
import ./rules/shoals
import ./rules/spotting { Specimen }
import ./rules/standings
import ./rules/vector { Vector }
import ./scene { Scene }

pub unique type Engine { contest: Contest }
  claim @contest.sea.animals.size == 100_000
  // By the bell every rival has used its three gulps, whatever the player has done.
  claim every who: Contestant {
    if @contest.phase is :over and who is not :you { gulps_taken(@contest.sea.gulps, who) == 3 }
  }
  claim rivals_are_on_time(@contest)
  claim every method { follows(old @contest.sea, @contest.sea) }

export fn Engine.new(seed: Int, depth: Depth) -> Engine {
  claim result.contest.phase is :waiting and result.contest.sea.gulps.is_empty()

  // Every deep sea can be solved.
  claim if Mimicry.of(seed, depth) is some(mimicry) {
    mimicry.solves(result.contest.sea.animals.map(animal => animal.traits))
  }

  Engine { contest: Contest(Sea(shoals.stock(seed, 100_000, depth: depth)), depth: depth) }
}

// The page calls this on every frame once Start has been pressed, so it mustn't reset anything.
export fn Engine.start(edit self) {
  claim @contest.phase is not :waiting and @contest.played_ms == old @contest.played_ms
  claim identical(@contest.sea, old @contest.sea)
    and identical(@contest.entrants, old @contest.entrants)

  @contest.start()
}

export fn Engine.advance(edit self, orders: Orders, filter: Filter, ms: Size) {
  spec drawn = old @contest
  claim kept_time(drawn, @contest, ms)
  claim obeyed_the_grip(drawn, @contest, orders.grip, ms)

  // A long frame is cut into steps, and all that `Contest.advance` claims holds of each of them.
  claim before Contest.advance(_, given, lit, _) { identical(given, orders) and lit == filter }
  claim before Sea.swim(_, lamp, _) { lamp.filter == filter }

  // The page never asks for more than this at once, unless it's skipping to the bell.
  claim if ms <= 250 { all_gulped_as_drawn(drawn, @contest) }

  // Two frames can have the same time, and the orders still count. A lost cancel would be a gulp.
  for done in 0..max(ms, 1) by longest_step_ms {
    invariant rivals_are_on_time(@contest)
    invariant if done == 0 { identical(@contest, drawn) }
    invariant if done > 0 {
      kept_time(drawn, @contest, done) and obeyed_the_grip(drawn, @contest, orders.grip, done)
    }

    @contest.advance(orders, filter, min(ms - done, longest_step_ms))
  }
}

export fn Engine.scene(self) -> Scene {
  claim identical(result.entrants, @contest.entrants)
    and identical(result.player(), @contest.entrants[0].eel)
  claim identical(result.gulps, @contest.sea.gulps)
  claim (result.phase, result.played_ms) == (@contest.phase, @contest.played_ms)
  claim if @contest.entrants[0].eel.jaw is :digesting(meal)
      and result.players_meal() returns shown {
    identical(shown, some(@contest.sea.gulps[meal.gulp]))
  }

  // No total that the page works out can overflow.
  claim every who: Contestant { standings.total_of(result.gulps, who) returns _ }

  Scene.of(@contest)
}

export fn Engine.census(self, filter: Filter) -> Census { Census.of(@contest.sea.animals, filter) }

// How many of a gulp's animals this filter hides.
export fn Engine.hidden_in(self, gulp: Size, filter: Filter) -> Int {
  // "Your filter hid N of them" is never more than were swallowed.
  claim if @contest.sea.gulps.get(gulp) is some(taken) { result <= taken.haul.counts.sum() }

  @contest.sea.animals.count(
    animal => animal.fate == :eaten(gulp) and not filter.shows(animal.traits)
  )
}

export fn Engine.appraise(self, ghost: Mouth) -> Haul {
  claim @would_get(ghost, result)

  ghost.appraise(@contest.sea.animals)
}

export fn Engine.best_mouthful(self) -> Mouthful {
  claim @would_get(result.mouth, result.haul)

  hindsight.best_mouthful(@contest.sea.animals)
}

// This is what `Sea.gulp` credits a real mouth with.
spec fn Engine.would_get(self, ghost: Mouth, haul: Haul) -> Bool {
  haul == ghost.appraise(@contest.sea.animals)
}

export fn Engine.nearest(self, filter: Filter, point: Vector, reach: F64) -> Specimen? {
  pouches = exposure.full_pouches(@contest).map(pouch => pouch.mouth)
  spotting.nearest(@contest.sea.animals, filter, pouches, point, reach)
}

export fn Engine.pixels(self, filter: Filter, camera: Camera) -> List<u8> {
  exposure.expose(@contest, filter, camera).bytes
}
