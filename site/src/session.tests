import test_tabs { BrowserTab, becomes_true, css, role, wait }
import ./playing {
  canvas, dive_log, finish_contest, gulp, gulps_left, number, open_sea, start_contest, text_of,
  wait_for_results,
}

with test_tabs

test "a contest ends with results and a frozen sea, and the next one starts afresh" {
  set_time_limit(240s)
  tab = start_contest()
  finish_contest(tab)

  totals = tab.texts(css(".score strong"))
  expect text_of(tab, "[role=timer]") == "0" and text_of(tab, "dialog h2") == "You win!"
  winner = tab.texts(css("dialog tbody tr:first-child > *"))
  [place, eel, food, junk, water, total] = winner else panic("the row isn't six cells")
  expect [place, eel, total] == ["1", "You", totals[0]]
  expect number(food) + number(junk) + number(water) == number(total)
  expect water == "−7,956"  // That's three mouths, each with a radius of 103.
  expect text_of(tab, "#record") == "That was sea 1. Your best total in any sea is {totals[0]}."

  tab.click("Explore the frozen sea")
  wait(1s)
  before = List.filled_by(12, i => tab.color_at(canvas, 200.0 + 40.0 * F64(i), 300.0))
  wait(1s)
  expect List.filled_by(12, i => tab.color_at(canvas, 200.0 + 40.0 * F64(i), 300.0)) == before

  // The ghost mouth's white outline is here, until the next contest.
  expect tab.color_at(canvas, 504.5, 333.0).g > 200
  tab.click(role(:button, "Results"))
  tab.click("Same sea")
  wait(500ms)
  expect tab.color_at(canvas, 504.5, 333.0).g < 200
  expect text_of(tab, "[role=timer]") == "60" and gulps_left(tab) == "3 gulps left"
  expect text_of(tab, ".score strong") == "0 | 0 | 0 | 0"
  expect text_of(tab, "#reading").starts_with("100,000 lit")
  expect text_of(tab, "#tune-shrimp") == "Shrimp 8,057" and tab.address() == "/?sea=1"
}

test "a worse total leaves the best one alone, and a new sea is another sea" {
  set_time_limit(240s)
  tab = start_contest()
  tab.store(:local, "best-total", "999000")
  finish_contest(tab)
  expect text_of(tab, "#record").ends_with("is 999,000.")

  tab.click("New sea")
  wait(500ms)
  expect text_of(tab, "#reading").starts_with("100,000 lit")
  expect text_of(tab, "#tune-shrimp") != "Shrimp 8,057" and tab.address() != "/?sea=1"
}

test "records that can't be read count as none" {
  set_time_limit(240s)
  tab = open_sea()
  for key in ["best-total", "best-dive"] { tab.store(:local, key, "kelp") }
  tab.visit("/?sea=42")
  expect tab.is_visible("Start the contest") and text_of(tab, "#best-dive") == ""
  tab.click("Start the contest")
  wait_for_results(tab)
  expect dive_log(tab).ends_with("| Best dive | 0")
  expect text_of(tab, "#record") == "That was sea 42. Your best total in any sea is 0."
}

test "Space that's held through the bell doesn't dismiss the results" {
  set_time_limit(240s)
  tab = start_contest()
  wait(58s)
  tab.key_down("space")
  wait(7s)
  tab.key_repeat("space")
  tab.key_up("space")
  expect tab.is_visible("Explore the frozen sea")
}

// Space goes down before `button` appears, and comes up after. Only a new press may press it.
fn hold_space_until_visible(tab: BrowserTab, button: Str) {
  tab.key_down("space")
  expect becomes_true(20s, () => tab.is_visible(button))
  tab.key_repeat("space")
  tab.key_up("space")
  expect tab.is_visible(button) and tab.is_enabled(button) and tab.is_focused(button)
}

test "each button that takes the focus by itself ignores a held Space, and obeys a new one" {
  set_time_limit(240s)
  tab = start_contest()
  for _ in 0..3 {
    expect becomes_true(5s, () => text_of(tab, "#gulp") == "Hold to gulp")
    gulp(tab, 250ms)
  }

  hold_space_until_visible(tab, "Skip to the bell")
  tab.press("space")
  expect tab.is_disabled("Skip to the bell")
  hold_space_until_visible(tab, "Explore the frozen sea")
  tab.press("space")
  expect not tab.is_visible("Explore the frozen sea")
}
