// Where each key goes, and what it does when it's held down and repeats.
import widgets/shortcuts
import ./commands { Action }
import ./frames
import ./helm { Lever }
import ./input
import ./session

// A lever acts for as long as its key is down, and a command acts when its key is pressed.
type Job = lever(Lever) | command(Action)

var listener = shortcuts.Listener()

pub fn press(event: KeyEvent) {
  spare_buttons(event, :page)
  job = take_key(event) else return
  if event.repeat and not repeats(job) { return }
  match job {
    :lever(lever) => input.pull(lever, event.time_stamp)
    :command(chosen) => commands.run(chosen)
  }
}

pub fn release(event: KeyEvent) {
  lever = lever_of(event.code) else return
  input.let_go(lever, event.time_stamp)

  // Otherwise Space would also click whichever button has the focus.
  if is_in_use(lever) { event.prevent_default() }
}

// Whether a held key does its job again at each repeat. Only the camera's keys do.
fn repeats(job: Job) -> Bool {
  match job {
    :command(:zoom_in | :zoom_out | :look(_) | :find_eel) => true

    // A switch that repeated would make the sea flash.
    :command(_) => false

    // It's pulled already, unless its gulp was called off. Then it mustn't begin another.
    :lever(_) => false
  }
}

pub type Place = page | results | welcome

// Keeps a held key from pressing a button that took the focus after the key went down.
pub fn spare_buttons(event: KeyEvent, place: Place) {
  is_left_over = match place {
    // Space may be down for a gulp. A keydown never leaves a dialog, so the results call this too.
    :page | :results => event.code == "Space"

    // Enter may be down from Dive deeper or Resume your dive, and would start the contest.
    :welcome => event.key == "Enter"
  }

  if event.repeat and is_left_over { event.prevent_default() }
}

// Call this round a slider, whose arrow keys would otherwise steer.
pub fn keep_arrows(event: KeyEvent) {
  if event.key.starts_with("Arrow") { event.stop_propagation() }
}

// Finds the key's job. If it has one, the browser does nothing with it.
fn take_key(event: KeyEvent) -> Job? {
  is_plain = not (event.ctrl or event.meta or event.alt)
  if is_plain and lever_of(event.code) is some(lever) and is_in_use(lever) {
    event.prevent_default()
    return :lever(lever)
  }

  :command(try commands.chosen_by(edit @listener, event))
}

fn is_in_use(lever: Lever) -> Bool {
  if lever.inflates {
    session.screen is :contest and frames.gulps_left > 0
  } else {
    session.screen is not :welcome
  }
}

pub table lever_of(key_code: Str) -> Lever? {
  "ArrowLeft" or "KeyA"  => :left
  "ArrowRight" or "KeyD" => :right
  "ArrowUp" or "KeyW"    => :up
  "ArrowDown" or "KeyS"  => :down
  "Space"                => :gulp_key
  else                   => none
}
