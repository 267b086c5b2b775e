// Keys that are held down.
import test_tabs { BrowserTab, becomes_true, css, wait }
import ./draw/reading { glance }
import ./playing {
  click_and_settle, finish_contest, go_to_close_up, gulp, gulps_left, open_frozen_sea,
  start_contest, text_of,
}

with test_tabs

test "a species' key picks once, however long it's held" {
  set_time_limit(120s)
  tab = start_contest(address: "/?sea=42")
  for lit in ["9,082", "100,000"] {
    tab.key_down("3")
    for repeats in 0..=10 {
      if repeats > 0 { tab.key_repeat("3") }
      wait(250ms)
      expect (repeats, text_of(tab, "#reading b:first-child")) == (repeats, lit)
    }

    tab.key_up("3")
    wait(250ms)
    expect text_of(tab, "#reading b:first-child") == lit
  }
}

test "up close, holding T shows a tag that stays" {
  set_time_limit(240s)
  tab = open_frozen_sea()
  for _ in 0..4 { tab.press("e") }
  untagged = glance(tab)
  tab.key_down("t")
  tagged = glance(tab)
  for _ in 0..3 {
    tab.key_repeat("t")
    expect glance(tab) == tagged
  }

  tab.key_up("t")
  expect glance(tab) == tagged and tagged != untagged
}

// WASD and the arrows are left out, since they steer whether or not they repeat.
const keyboard =
  "escape enter space 0 1 2 3 4 5 6 7 8 9 + = - b c e f g h i j k l m n o p q r t u v x y z"

test "a key's repeats go on zooming or panning, and change nothing else that shows" {
  set_time_limit(600s)
  tab = open_frozen_sea()  // It keeps still, so whatever changes is the key's doing.
  var repeating = List<Text>()
  for key in keyboard.split(' ') {
    go_to_close_up(tab)
    tab.press("0")
    tab.focus(css("#tune-sparkle"))
    tab.key_down(key)

    // Someone can carry on with the mouse while the key that paused is still down.
    if tab.is_visible("Paused") { click_and_settle(tab, "Carry on") }
    before = (glance(tab), tab.screen())
    tab.key_repeat(key)
    if (glance(tab), tab.screen()) != before { repeating.push(key) }
    tab.key_up(key)
    if tab.is_visible("Paused") { click_and_settle(tab, "Carry on") }
  }

  expect repeating.join(" ") == "+ = - e i j k l q"
}

test "Escape calls off a gulp, even if Space goes on repeating" {
  tab = start_contest()
  tab.key_down("space")
  wait(500ms)
  tab.press("escape")
  tab.key_repeat("space")
  wait(750ms)
  tab.key_up("space")
  wait(250ms)
  expect gulps_left(tab) == "3 gulps left"
}

test "Space that's held through the bell doesn't dismiss the results" {
  set_time_limit(240s)
  tab = start_contest()
  wait(58s)
  tab.key_down("space")
  wait(7s)
  tab.key_repeat("space")
  tab.key_up("space")
  expect tab.is_visible("Explore the frozen sea")
}

// Space goes down before `button` appears, and comes up after. Only a new press may press it.
fn hold_space_until_visible(tab: BrowserTab, button: Str) {
  tab.key_down("space")
  expect becomes_true(20s, () => tab.is_visible(button))
  tab.key_repeat("space")
  tab.key_up("space")
  expect tab.is_visible(button) and tab.is_enabled(button) and tab.is_focused(button)
}

test "each button that takes the focus by itself ignores a held Space, and obeys a new one" {
  set_time_limit(240s)
  tab = start_contest()
  for _ in 0..3 {
    expect becomes_true(5s, () => text_of(tab, "#gulp") == "Hold to gulp")
    gulp(tab, 250ms)
  }

  hold_space_until_visible(tab, "Skip to the bell")
  tab.press("space")
  expect tab.is_disabled("Skip to the bell")
  hold_space_until_visible(tab, "Explore the frozen sea")
  tab.press("space")
  expect not tab.is_visible("Explore the frozen sea")
}

test "the keys go deeper, and an Enter that's still down doesn't start the next contest" {
  set_time_limit(240s)
  tab = start_contest()
  finish_contest(tab)
  tab.press("shift+tab")
  tab.key_down("enter")
  wait(1s)
  tab.key_repeat("enter")
  tab.key_up("enter")
  expect text_of(tab, "h1") == "The Midnight" and tab.is_focused("Start the contest")
  tab.press("enter")
  expect tab.is_visible("Hold to gulp")
}
