// Which screen the page shows, and what the buttons that lead to another one do.
import ./address
import ./diving
import ./double_tap
import ./explorer
import ./frames
import ./input
import ./lamp
import ./rules/depth { Depth }
import ./rules/mimicry { Mimicry }
import ./speaker
import ./viewport

pub type Screen = welcome | contest | aftermath

// A new `number` tells the frame loop to stock a new sea.
pub data Round { seed: Int, number: Int = 1, is_started: Bool = false, is_skipping: Bool = false }

pub var round = Round { seed: address.seed() else random_seed() }
pub var is_paused = false

pub live screen: Screen = if frames.now.is_frozen() {
  :aftermath
} else if @round.is_started {
  :contest
} else {
  :welcome
}

pub live mimicry = Mimicry.of(@round.seed, diving.dive.depth)

fn random_seed() -> Int { 1 + Random.below(99_999) }

fn reset_controls() {
  input.reset()
  lamp.open_wide()
  viewport.show_whole_sea()
}

pub fn start() {
  diving.use_try()
  reset_controls()
  double_tap.ignore_second_tap()
  speaker.wake()
  address.replace(@round.seed, diving.dive.depth)
  @round.is_started = true
}

pub fn pause() {
  input.cancel()
  @is_paused = true
}

pub fn carry_on() {
  double_tap.ignore_second_tap()
  @is_paused = false
}

pub fn skip_to_bell() { @round.is_skipping = true }
pub fn play_again() { play(@round.seed, diving.dive.depth) }
pub fn play_new_sea() { play(random_seed(), :twilight) }

fn play(seed: Int, depth: Depth) {
  diving.begin_at(depth)
  restock(seed)
  start()
}

pub fn dive_deeper() {
  if diving.go_deeper() { wait_for_start(@round.seed) }
}

pub fn resume_dive() {
  remembered = diving.to_resume else return
  diving.resume(remembered)
  wait_for_start(remembered.seed)
}

fn wait_for_start(seed: Int) {
  restock(seed)
  reset_controls()
  address.replace(seed, diving.dive.depth)
}

fn restock(seed: Int) {
  @round = Round { seed, number: @round.number + 1 }
  frames.reset()
  explorer.reset()
}

task wrap_up {
  run while @screen is :aftermath

  reset_controls()
}

task play_fanfare {
  run while diving.dive.is_complete()

  speaker.play(:fanfare)
}
