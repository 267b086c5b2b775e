import test_tabs { css, wait }
import ./playing { canvas, click_and_settle, finish_contest, open_sea, start_contest, text_of }

with test_tabs

test "the sea glows in the middle, and is dark in the corner" {
  tab = open_sea()
  (middle, corner) = (tab.color_at(canvas, 470.0, 370.0), tab.color_at(canvas, 2.0, 2.0))
  expect middle.r + middle.g + middle.b > 50
  expect corner.r + corner.g + corner.b < 40
}

test "the clock waits for the start, and stops while the tab is hidden" {
  tab = open_sea()
  wait(2s)
  expect text_of(tab, "[role=timer]") == "60"
  tab.click("Start the contest")
  wait(2s)
  expect text_of(tab, "[role=timer]") == "58"
  tab.hide()
  wait(30s)
  tab.show()
  wait(250ms)
  expect text_of(tab, "[role=timer]") == "58"
}

test "every screen fits a phone" {
  set_time_limit(240s)
  tab = open_sea()
  tab.resize(360, 740)
  expect not tab.overflows_horizontally(css("html, aside"))
  click_and_settle(tab, "Start the contest")
  expect not tab.overflows_horizontally(css("html, aside"))
  (slider, button) = (tab.bounding_box("Most richness"), tab.bounding_box(css("#gulp")))
  expect slider.y + slider.height <= button.y and button.y + button.height <= 740.0
  finish_contest(tab)
  expect not tab.overflows_horizontally(css("html, aside, .score, dialog, dialog div"))
}

test "muting outlasts a reload" {
  tab = open_sea()
  tab.click("Mute")
  tab.reload()
  expect tab.is_visible("Unmute")
}

test "the page survives someone who presses things at random" {
  set_time_limit(240s)
  start_contest().run_random_steps(30)
}
