// When a button gives way to something else, the second tap of a double tap mustn't hit that.

const longest_gap = 350ms

// Call this as the button goes.
pub action ignore_second_tap() {
  restart if running

  await sleep(longest_gap)
}

// Covers the page meanwhile. A tap that begins on it does nothing, even if it's lifted after the
// shield has gone.
pub view Shield() {
  if ignore_second_tap.running {
    <div class="shield" on.touchstart.prevent={} on.mousedown.prevent={}></div>
  }
}
