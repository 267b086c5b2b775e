import test_tabs { BrowserTab, TestColor, css, role, wait }
import ./fitting { is_in_view, open_on_phone, phone_sizes, window_of }
import ./playing { canvas, gulps_left, open_sea, remember_dive, text_of, wait_for_results }

with test_tabs

// Taps a button, and after `gap` taps whatever is there by then.
fn tap_button(tab: BrowserTab, button: Str, gap: Duration, is_double: Bool = true) {
  box = tab.bounding_box(button)
  tab.tap(button)
  wait(gap)
  if not is_double { return }
  tab.finger_down(css("main"), box.x + box.width / 2.0, box.y + box.height / 2.0)
  tab.finger_up()
}

const wide_open = "0–99 | 0–99 | 0–99"

test "a double tap on Start the contest leaves the lamp wide open, and a later tap works" {
  set_time_limit(120s)
  (width, height) = each((390, 664), (320, 568), (568, 320))
  tab = open_on_phone(width, height)
  tap_button(tab, "Start the contest", 150ms)
  wait(each(350ms, 1s))
  expect text_of(tab, ".trait output") == wide_open and gulps_left(tab) == "3 gulps left"
  expect text_of(tab, "#reading b:first-child") == "100,000"

  tab.tap(css("#tune-shrimp"))
  wait(1s)
  expect text_of(tab, "#reading b:first-child") == "9,082" and text_of(tab, "[role=timer]") != "60"
}

// All that the page says a little after a tap on a button, and a strip of the sea through your eel.
fn after_tap(tab: BrowserTab, button: Str, is_double: Bool) -> (Text, List<TestColor>) {
  tap_button(tab, button, 300ms, is_double: is_double)
  wait(700ms)
  sea = tab.bounding_box(canvas)
  strip =
    List.filled_by(6, i => tab.color_at(canvas, sea.width / 2.0, sea.height / 2.0 + 4.0 * F64(i)))
  (tab.screen(), strip)
}

// Plays from the opening screen, and gives what shows after each tap that takes its button away.
fn tap_through(tab: BrowserTab, is_double: Bool) -> List<(Text, List<TestColor>)> {
  tab.visit("/?sea=42")
  wait(500ms)
  started = after_tap(tab, "Start the contest", is_double)
  tab.press("p")
  carried_on = after_tap(tab, "Carry on", is_double)
  wait_for_results(tab)
  explored = after_tap(tab, "Explore the frozen sea", is_double)
  tab.click(role(:button, "Results"))
  wait(1s)
  [started, carried_on, explored, after_tap(tab, "Same sea", is_double)]
}

test "where a button gives way to something else, a double tap does just what one tap does" {
  set_time_limit(600s)
  (width, height) = each((320, 568), (568, 320))
  tab = open_on_phone(width, height)
  (once, twice) = (tap_through(tab, false), tap_through(tab, true))
  expect List.filled_by(once.size, step => twice[step] == once[step]) == [true, true, true, true]
}

test "on any phone, a double tap on Resume your dive stops at the warning, with Start in view" {
  set_time_limit(240s)
  (tab, totals) = (open_sea(), each<List<Int>>([42_517], [42_517, 30_000]))
  remember_dive(tab, 42, totals)
  for (width, height) in phone_sizes {
    tab.resize(width, height)
    tab.visit("/?sea=7")
    tap_button(tab, "Resume your dive", 150ms)
    wait(500ms)
    shown = is_in_view(tab, ":is(#warning, #sum, button)", "aside", window_of(width, height))
    expect (width, height, tab.count(css("#warning")), shown) == (width, height, 1, true)
  }
}
