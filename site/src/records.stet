// The player's best total and best dive, which the browser keeps.
import storage
import ./rules/dive { Dive }

pub live best_total = storage.slot<Int?>("best-total", none)
pub live best_dive = storage.slot<Int?>("best-dive", none)

pub fn update(dive: Dive) {
  total = dive.finish()?.total else panic("records are set at the bell")
  @best_total.change(it => it = max(it else total, total))
  @best_dive.change(it => it = dive.best_with(it))
}
