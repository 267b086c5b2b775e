// Steps that the page tests share. Those for phones are in fitting.tests, and those that look at
// the canvas are in draw/reading.tests.
import test_tabs { BrowserTab, becomes_true, css, open_blank_tab, wait }
import ./rules/depth { Depth }
import ./rules/filter { Trait }
import ./rules/mimicry { Mimicry }
import ./rules/species { Species }

pub const canvas = css("canvas")

// Every frame draws the whole sea, so the tests have only four a second.
pub fn open_sea(address: Str = "/?sea=1") -> BrowserTab {
  tab = open_blank_tab()
  tab.set_frame_rate(4)
  tab.visit(address)
  wait(500ms)
  tab
}

// After some buttons, a click that came any sooner would be the rest of a double click.
pub fn click_and_settle(tab: BrowserTab, button: Str) {
  tab.click(button)
  wait(500ms)
}

pub fn start_contest(address: Str = "/?sea=1") -> BrowserTab {
  tab = open_sea(address: address)
  click_and_settle(tab, "Start the contest")
  tab
}

pub fn gulp(tab: BrowserTab, hold: Duration) {
  tab.key_down("space")
  wait(hold)
  tab.key_up("space")
  wait(250ms)
}

// Lures shrimp, takes three gulps of them, and waits for the results.
pub fn finish_contest(tab: BrowserTab) {
  tab.click(css("#tune-shrimp"))
  for _ in 0..3 {
    wait(4s)
    gulp(tab, 1s)
  }

  wait(4s)
  tab.click("Skip to the bell")
  expect becomes_true(20s, () => tab.is_visible("Explore the frozen sea"))
}

pub fn number(shown: Str) -> Int {
  shown.replace(",", "").replace("−", "-").to_int() else panic("that isn't a number")
}

pub fn gulps_left(tab: BrowserTab) -> Text { tab.name_of(css(".score:first-child .pips")) }

pub fn text_of(tab: BrowserTab, selector: Str) -> Text { tab.texts(css(selector)).join(" | ") }

pub fn dive_log(tab: BrowserTab) -> Text { text_of(tab, "#outcome, dialog dt, dialog dd") }
pub fn my_total(tab: BrowserTab) -> Text { tab.texts(css(".score strong"))[0] }

// Sea 42 at ten frames a second: shrimp are lit for 7 seconds, and gulped for 42,517.
pub fn gulp_in_sea_42(tab: BrowserTab) {
  tab.set_frame_rate(10)
  tab.visit("/?sea=42")
  wait(1s)
  tab.click("Start the contest")
  wait(500ms)
  tab.click(css("#tune-shrimp"))
  wait(7s)
  tab.key_down("space")
  wait(1100ms)
  tab.key_up("space")
  wait(2s)
}

// Has the browser remember a dive, as a pass in another tab would.
pub fn remember_dive(tab: BrowserTab, seed: Int, totals: [Int]) {
  tab.store(
    :local,
    "dive",
    "\{\"seed\":{seed},\"totals\":[{totals.map(total => "{total}").join(",")}]}",
  )
}

pub fn wait_for_results(tab: BrowserTab) {
  expect becomes_true(70s, () => tab.is_visible("Explore the frozen sea"))
}

// Gulps shrimp, lanternfish and krill, each after a look with its clean filter, and skips to the
// bell.
pub fn play_clean(tab: BrowserTab, seed: Int, depth: Depth, look: Duration) {
  mimicry = Mimicry.of(seed, depth) else panic("the deep has mimics")
  for food in [Species.shrimp, Species.lanternfish, Species.krill] {
    clean = mimicry.clean_filter(food)
    for kind in Trait.all {
      tab.type("Least {kind.name}", "{clean.span(kind).low}")
      tab.type("Most {kind.name}", "{clean.span(kind).high}")
    }

    wait(look)
    gulp(tab, 1100ms)
    tab.click("Light all")
    wait(4s)
  }

  tab.click("Skip to the bell")
  wait_for_results(tab)
}

// Lets a contest run out, and explores what's left. Nobody has eaten the middle of the sea.
pub fn open_frozen_sea() -> BrowserTab {
  tab = start_contest()
  wait_for_results(tab)
  click_and_settle(tab, "Explore the frozen sea")
  tab
}

pub fn go_to_close_up(tab: BrowserTab) {
  tab.click("Show all")
  for _ in 0..4 { tab.press("e") }
  wait(250ms)
}

// A fresh browser, at the results of passing the Twilight of sea 42.
pub fn after_pass() -> BrowserTab {
  tab = open_blank_tab()
  gulp_in_sea_42(tab)
  wait_for_results(tab)
  expect my_total(tab) == "42,517" and text_of(tab, "#outcome") == "You passed the Twilight."
  tab.set_frame_rate(4)
  tab
}

pub fn dive_deeper(tab: BrowserTab) { tab.click(css("dialog button", text: "Dive deeper")) }

pub fn do_nothing(tab: BrowserTab) {
  tab.click("Start the contest")
  wait_for_results(tab)
}

// Whether the scoreboard says that this is practice. An opening screen has to agree with it.
pub fn says_practice(tab: BrowserTab) -> Bool {
  is_said = text_of(tab, "#depth span").starts_with("Practice")
  if tab.is_visible("Start the contest") {
    expect text_of(tab, "#target").starts_with("This is practice.") == is_said
    expect not is_said or tab.count(css("#sum, #warning")) == 0
  }

  is_said
}

// What Resume your dive names, or nothing if it isn't offered.
pub fn offer(tab: BrowserTab) -> Text {
  expect tab.is_visible("Start the contest")
  text_of(tab, "#resume #remembered")
}

pub const offer_of_sea_42 = "Sea 42 · The Midnight · Sum 42,517"

pub fn expect_midnight_of_sea_42(tab: BrowserTab) {
  wait(2s)
  expect tab.address() == "/?sea=42&depth=2" and text_of(tab, "[role=timer]") == "60"
  expect text_of(tab, "h1, #target, #sum")
    == "The Midnight | Finish first with at least 15,000 to dive deeper. | Your sum so far is 42,517."
  expect text_of(tab, "#warning") == "You get one try. Leaving during the contest ends the dive."
  expect text_of(tab, "#depth p > *") == "The Midnight | Target: win with 15,000"
  expect text_of(tab, "aside button") == "Start the contest" and tab.is_focused("Start the contest")
}
