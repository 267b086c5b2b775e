// A dive outlasts the page.
import test_tabs { BrowserTab, css, open_blank_tab, wait }
import ./playing { dive_log, gulp_in_sea_42, my_total, text_of, wait_for_results }

with test_tabs

// A fresh browser, at the results of passing the Twilight of sea 42.
fn after_pass() -> BrowserTab {
  tab = open_blank_tab()
  gulp_in_sea_42(tab)
  wait_for_results(tab)
  expect my_total(tab) == "42,517" and text_of(tab, "#outcome") == "You passed the Twilight."
  tab.set_frame_rate(4)
  tab
}

fn dive_deeper(tab: BrowserTab) { tab.click(css("dialog button", text: "Dive deeper")) }

fn do_nothing(tab: BrowserTab) {
  tab.click("Start the contest")
  wait_for_results(tab)
}

fn is_practice(tab: BrowserTab) -> Bool {
  text_of(tab, "#target").starts_with("This is practice.") and tab.count(css("#sum")) == 0
}

fn expect_midnight_of_sea_42(tab: BrowserTab) {
  wait(2s)
  expect tab.address() == "/?sea=42&depth=2" and text_of(tab, "[role=timer]") == "60"
  expect text_of(tab, "h1, #target, #sum")
    == "The Midnight | Finish first with at least 15,000 to dive deeper. | Your sum so far is 42,517."
  expect text_of(tab, "#depth p > *") == "The Midnight | Target: win with 15,000"
  expect text_of(tab, "aside button") == "Start the contest" and tab.is_focused("Start the contest")
}

test "a reload after Dive deeper keeps the dive, until it's over" {
  set_time_limit(600s)
  tab = after_pass()
  dive_deeper(tab)
  expect_midnight_of_sea_42(tab)
  tab.reload()
  expect_midnight_of_sea_42(tab)

  do_nothing(tab)
  expect text_of(tab, "#outcome") == "You needed first place and 15,000. The dive is over."
  expect text_of(tab, "dialog dt") == "The Twilight | The Midnight | Sum | Best dive"
  expect text_of(tab, "dialog dd") == "42,517 | 0 | 42,517 | 42,517"
  tab.reload()
  expect is_practice(tab)
}

test "a kept dive that can't be read leaves the deep as practice" {
  set_time_limit(600s)
  tab = after_pass()
  expect tab.stored(:local, "dive") is not none
  for nonsense in [`{"seed":42,"totals":[]}`, `{"seed":42,"totals":[3]}`, "[42]", "", "kelp"] {
    tab.store(:local, "dive", nonsense)
    tab.visit("/?sea=42&depth=2")
    expect is_practice(tab) and text_of(tab, "aside button") == "Start the contest"
  }

  do_nothing(tab)
  expect dive_log(tab)
    == "You needed first place and 15,000. That was practice. | Best dive | 42,517"
}

test "a dive is kept from the bell, and a reload in its next contest goes back to that one's start" {
  set_time_limit(240s)
  tab = playing.start_contest(address: "/?sea=42")
  tab.click(css("#tune-shrimp"))
  wait(7s)
  playing.gulp(tab, 1100ms)
  wait(50s)
  tab.key_down("space")
  wait(1s)
  expect tab.stored(:local, "dive") is none
  wait(1s)

  // The bell's gulp is still being swallowed.
  total = my_total(tab)
  expect text_of(tab, "#gulp") == "Swallowing…"
  tab.key_up("space")
  tab.visit("/?sea=42&depth=2")
  expect text_of(tab, "#sum") == "Your sum so far is {total}."
  tab.click("Start the contest")
  wait(3s)
  tab.reload()
  expect text_of(tab, "[role=timer], #sum") == "60 | Your sum so far is {total}."
}
