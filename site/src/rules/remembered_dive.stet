// What the browser remembers of a dive, so that it can outlast the page.
import json { Json }
import ./depth { Depth }
import ./dive { target }
import ./standings { highest_total }

// What was saved may have been edited, so any other total makes it unreadable.
pub type PassingTotal = Int where target <= it <= highest_total

// It has a total for each depth that was passed, from the Twilight down, and a depth still to play.
// It's good for one try at that depth, so `id` tells it from another with the same sea and totals.
pub data RememberedDive { seed: Int, totals: List<PassingTotal>, id: Text = "" }
  where 1 <= totals.size <= 2

pub RememberedDive is Json

pub fn RememberedDive.next_depth(self) -> Depth {
  claim Int(result) == @totals.size

  Depth.all[@totals.size]
}

pub fn RememberedDive.sum(self) -> Int { @totals.sum() }

pub proof fn reads_back(remembered: RememberedDive?) {
  claim json.try_decode<RememberedDive?>(json.encode(remembered)) == some(remembered)
}
