import test_tabs { css, role, wait }
import ./playing { canvas, finish_contest, gulps_left, number, start_contest, text_of }

with test_tabs

test "a contest ends with results and a frozen sea, and the next one starts afresh" {
  set_time_limit(240s)
  tab = start_contest()
  finish_contest(tab)

  totals = tab.texts(css(".score strong"))
  expect text_of(tab, "[role=timer]") == "0" and text_of(tab, "dialog h2") == "You win!"
  winner = tab.texts(css("dialog tbody tr:first-child > *"))
  [place, eel, food, junk, water, total] = winner else panic("the row isn't six cells")
  expect [place, eel, total] == ["1", "You", totals[0]]
  expect number(food) + number(junk) + number(water) == number(total)
  expect water == "−7,956"  // That's three mouths, each with a radius of 103.
  expect text_of(tab, "#record") == "That was sea 1. Your best total in any sea is {totals[0]}."

  tab.click("Explore the frozen sea")
  wait(1s)
  before = List.filled_by(12, i => tab.color_at(canvas, 200.0 + 40.0 * F64(i), 300.0))
  wait(1s)
  expect List.filled_by(12, i => tab.color_at(canvas, 200.0 + 40.0 * F64(i), 300.0)) == before

  // The ghost mouth's white outline is here, until the next contest.
  expect tab.color_at(canvas, 504.5, 333.0).g > 200
  tab.click(role(:button, "Results"))
  tab.click("Same sea")
  wait(500ms)
  expect tab.color_at(canvas, 504.5, 333.0).g < 200
  expect text_of(tab, "[role=timer]") == "60" and gulps_left(tab) == "3 gulps left"
  expect text_of(tab, ".score strong") == "0 | 0 | 0 | 0"
  expect text_of(tab, "#reading").starts_with("100,000 lit")
  expect text_of(tab, "#tune-shrimp") == "Shrimp 8,057" and tab.address() == "/?sea=1"
}
