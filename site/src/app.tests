import test_tabs { wait }
import ./playing { canvas, offer, offer_of_sea_42, open_sea, remember_dive, start_contest, text_of }

with test_tabs

test "the sea glows in the middle, and is dark in the corner" {
  tab = open_sea()
  (middle, corner) = (tab.color_at(canvas, 470.0, 370.0), tab.color_at(canvas, 2.0, 2.0))
  expect middle.r + middle.g + middle.b > 50
  expect corner.r + corner.g + corner.b < 40
}

test "the clock waits for the start, and stops while the tab is hidden" {
  tab = open_sea()
  wait(2s)
  expect text_of(tab, "[role=timer]") == "60"
  tab.click("Start the contest")
  wait(2s)
  expect text_of(tab, "[role=timer]") == "58"
  tab.hide()
  wait(30s)
  tab.show()
  wait(250ms)
  expect text_of(tab, "[role=timer]") == "58"
}

test "muting outlasts a reload, and leaves the remembered dive alone" {
  tab = open_sea()
  remember_dive(tab, 42, [42_517])
  tab.click("Mute")
  tab.reload()
  expect tab.is_visible("Unmute") and offer(tab) == offer_of_sea_42
}

test "the page survives someone who presses things at random" {
  set_time_limit(240s)
  start_contest().run_random_steps(30)
}
