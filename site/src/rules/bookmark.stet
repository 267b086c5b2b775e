// What the browser remembers of a dive, so that it can outlast the page.
import json { Json }
import ./depth { Depth }
import ./dive { target }

// No sea is worth more than 100,000 of the richest animals. What was kept may have been edited.
pub type PassingTotal = Int where target <= it <= 2_500_000

// It has a total for each depth that was passed, from the Twilight down, and a depth still to play.
pub data Bookmark { seed: Int, totals: List<PassingTotal> } where 1 <= totals.size <= 2
pub Bookmark is Json

pub fn Bookmark.next_depth(self) -> Depth { Depth.all[@totals.size] }
pub fn Bookmark.sum(self) -> Int { @totals.sum() }
