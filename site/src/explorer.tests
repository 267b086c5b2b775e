import test_tabs { css, wait }
import ./playing {
  canvas, click_and_settle, finish_contest, number, start_contest, text_of, wait_for_results,
}

with test_tabs

test "the ghost mouth tries mouthfuls without eating them, and can be shown the best" {
  set_time_limit(240s)
  tab = start_contest()
  finish_contest(tab)
  tab.click("Explore the frozen sea")
  wait(500ms)
  (scores, reading) = (text_of(tab, ".score strong"), text_of(tab, "#reading"))

  // This corner of the sea is empty.
  tab.point_at(canvas, 3.0, 3.0)
  tab.pointer_down()
  tab.pointer_up()
  tab.type("Mouth", "30")
  wait(250ms)
  expect text_of(tab, "dd") == "0 | 0 | −225 | −225"
  challenge = text_of(tab, "#hunt")

  tab.click("Show me")
  wait(500ms)
  figures = tab.texts(css("dd"))
  expect text_of(tab, "#hunt").starts_with("That's the one")
  expect challenge.contains(figures[3]) and number(figures[3]) > 1000
  expect figures[..3].sum(figure => number(figure)) == number(figures[3])

  // Like a real mouth, it counts what the filter hides.
  tab.click(css("#tune-jelly"))
  wait(250ms)
  expect tab.texts(css("dd")) == figures

  tab.click("Light all")
  tab.key_down("left")
  wait(250ms)
  tab.key_up("left")
  expect number(tab.texts(css("dd"))[3]) < number(figures[3])

  tab.hover(canvas)
  tab.pointer_down()
  wait(1s)
  tab.pointer_up()
  wait(250ms)
  expect (text_of(tab, ".score strong"), text_of(tab, "#reading")) == (scores, reading)
}

test "the widest ghost costs 10,000 in seawater, and Play a new sea leaves practice for a dive" {
  set_time_limit(240s)
  tab = start_contest(address: "/?sea=42&depth=2")
  wait_for_results(tab)
  click_and_settle(tab, "Explore the frozen sea")
  tab.type("Mouth", "200")
  wait(250ms)
  expect text_of(tab, ".water dd") == "−10,000"

  tab.click("Play a new sea")
  wait(2s)
  expect text_of(tab, "[role=timer], #reading b:first-child") == "58 | 100,000"
  expect text_of(tab, "#depth p > *") == "The Twilight | Target: win with 15,000"
  expect not tab.address().contains("depth")
}
