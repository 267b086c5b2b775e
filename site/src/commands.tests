import test_tabs { wait }
import ./keys
import ./playing { gulps_left, start_contest, text_of }

with test_tabs

test "a pause stops the clock, and calls off a gulp whose key is let go meanwhile" {
  tab = start_contest()
  tab.key_down("space")
  wait(1s)
  tab.press("p")
  tab.key_up("space")
  wait(3s)
  tab.click("Carry on")
  wait(500ms)
  expect text_of(tab, "[role=timer]") == "58"
  expect text_of(tab, "#gulp") == "Hold to gulp" and gulps_left(tab) == "3 gulps left"
}

test "the number keys tune the lamp, and Space doesn't press the button that has the focus" {
  tab = start_contest()
  tab.press("3")
  tab.press_in("Light all", "space")
  expect text_of(tab, ".trait output") == "42–70 | 10–48 | 50–90"
  tab.press_in("Least size", "right")
  expect text_of(tab, ".trait output") == "43–70 | 10–48 | 50–90"
  tab.press("0")
  expect text_of(tab, ".trait output") == "0–99 | 0–99 | 0–99"
}

test "E and Q zoom in and out" {
  tab = start_contest()
  tab.press("e")
  expect tab.is_enabled("Zoom out")
  tab.press("q")
  expect tab.is_disabled("Zoom out")
}

test "+ and = zoom in as far as E does, and - zooms out as far as Q does" {
  tab = start_contest()
  for key in ["+", "="] {
    tab.press(key)
    expect tab.is_enabled("Zoom out")
    tab.press("q")
    expect tab.is_disabled("Zoom out")
    tab.press("e")
    tab.press("-")
    expect tab.is_disabled("Zoom out")
  }
}

test "the help lists the keys that zoom" {
  tab = start_contest()
  tab.press("p")
  expect text_of(tab, ".shortcuts").contains("Zoom in E Zoom in + Zoom in = Zoom out Q Zoom out -")
}

fn choice_for(event: KeyEvent) -> Action? {
  var listener = Listener()
  chosen_by(edit listener, event)
}

// AZERTY has - where QWERTY has 6, and a Swiss keyboard has + on Shift and 1.
const places = List.filled_by(10, digit => "Digit{digit}") + [
  "Minus", "Equal", "Slash", "Quote", "BracketLeft", "BracketRight", "NumpadAdd", "NumpadSubtract",
]

test "+, = and - zoom from wherever a layout has them, unless Ctrl or Command is down" {
  (key, zoom) = each(("+", Action.zoom_in), ("=", Action.zoom_in), ("-", Action.zoom_out))
  event = KeyEvent { key, code: each(places), shift: each(false, true) }
  expect keys.lever_of(event.code) is none and choice_for(event) == zoom
  expect choice_for(KeyEvent { ..event, ctrl: true }) is none
  expect choice_for(KeyEvent { ..event, meta: true }) is none
}
