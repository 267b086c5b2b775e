// The layout on small phones. test/large_fonts.py has the layout with a large font.
import test_tabs { BoundingBox, BrowserTab, css, role, wait }
import ./fitting { is_in_view, is_inside, open_on_phone, phone_sizes, window_of }
import ./playing {
  canvas, click_and_settle, finish_contest, gulp, gulp_in_sea_42, open_sea, play_clean,
  remember_dive, start_contest, text_of, wait_for_results,
}
import ./rules/depth { Depth }

with test_tabs

// Two seconds after a gulp of shrimp, when the chart is in close-up.
fn swallowing_on_phone(width: Int, height: Int) -> BrowserTab {
  tab = open_on_phone(width, height)
  click_and_settle(tab, "Start the contest")
  tab.click(css("#tune-shrimp"))
  wait(7s)
  gulp(tab, 1100ms)
  wait(1750ms)
  tab
}

fn shows_winner(tab: BrowserTab, window: BoundingBox) -> Bool {
  [css("dialog h2"), css("dialog tbody tr:first-child")].all(part => {
    box = tab.bounding_box(part)
    is_inside(box, window)
      and is_inside(box, tab.bounding_box(css("dialog")))
      and not box.overlaps(tab.bounding_box(css("dialog footer")))
  })
}

test "on the smallest phone the scores, the chart, the remark and the sliders can all be read" {
  set_time_limit(120s)
  (width, height) = each((568, 320), (320, 568))
  tab = swallowing_on_phone(width, height)
  expect tab.has_text(css("#remark"), "You swallowed")
  expect not tab.overflows_horizontally(css("html, .score"))
  for cover in [css("#remark"), "Pause and help"] {
    expect not tab.bounding_box(cover).overlaps(tab.bounding_box(canvas))
  }

  (slider, button) = (tab.bounding_box("Most richness"), tab.bounding_box(css("#gulp")))
  expect slider.y + slider.height <= button.y and is_inside(button, window_of(width, height))
}

test "on a small phone the results open showing who won" {
  set_time_limit(240s)
  (width, height) = each((568, 320), (320, 568), (667, 375), (390, 800))
  tab = swallowing_on_phone(width, height)
  wait_for_results(tab)
  expect tab.texts(css("dialog h2")) == ["You win!"]
  expect shows_winner(tab, window_of(width, height))
}

test "on the smallest phone, a win of 42,517 opens the results at the winner and Dive deeper" {
  set_time_limit(300s)
  (width, height) = each((568, 320), (320, 568))
  (tab, window) = (open_on_phone(width, height), window_of(width, height))
  gulp_in_sea_42(tab)
  expect text_of(tab, "#depth b") == "The Twilight" and faults_in(tab, window) == []

  wait_for_results(tab)
  expect text_of(tab, "dialog h2, dialog .primary") == "You win! | Dive deeper"
  expect tab.texts(css(".score strong"))[0] == "42,517"
  expect shows_winner(tab, window) and is_in_view(tab, ".primary", "dialog", window)
}

test "each screen of a whole dive fits the smallest phone, whichever way up it is" {
  set_time_limit(600s)
  (width, height) = each((568, 320), (320, 568))
  (tab, window) = (open_sea(address: "/?sea=42"), window_of(width, height))
  tab.resize(width, height)
  for depth in Depth.all {
    wait(250ms)
    expect (
      depth,
      is_in_view(tab, ":is(h1, .lead, #target, #warning, #sum, button)", "aside", window),
    ) == (depth, true)
    click_and_settle(tab, "Start the contest")
    expect (depth, faults_in(tab, window)) == (depth, [])
    if depth is :twilight { finish_contest(tab) } else { play_clean(tab, 42, depth, 5s) }

    wait(1s)
    expect (depth, is_in_view(tab, ":is(p, h2, tr, dl, footer)", "dialog", window)) == (depth, true)
    click_and_settle(tab, "Explore the frozen sea")
    expect not tab.overflows_horizontally(css("html, aside, aside footer, aside button"))
    expect is_in_view(tab, "footer button", "aside", window)
    if depth is :abyss { return }

    // This scrolls the panel to its end.
    tab.focus("Most richness")
    tab.click("Dive deeper")
  }
}

test "on any phone, every opening screen shows Start the contest and Resume your dive apart" {
  set_time_limit(240s)
  (seed, totals) = each<(Int, List<Int>)>((42, [42_517]), (99_999, [100_000]))
  tab = open_sea()
  for address in ["/?sea=7&depth=2", "/?sea=7&depth=3", "/?sea=7", "/?sea=8&depth=2"] {
    // At the last address a dive was waiting, until another replaced it.
    remember_dive(tab, 8, [20_000])
    tab.visit(address)
    remember_dive(tab, seed, totals)
    for (width, height) in phone_sizes {
      tab.resize(width, height)
      shown = is_in_view(tab, ":is(.lead, #sum, button)", "aside", window_of(width, height))
      expect (address, width, height, shown) == (address, width, height, true)
      expect not tab.bounding_box("Start the contest")
        .overlaps(tab.bounding_box("Resume your dive"))
      expect not tab.overflows_horizontally(css("html, aside, #resume"))
    }
  }
}

test "on the smallest phone Carry on is always in view, and all the help scrolls clear of it" {
  set_time_limit(120s)
  (width, height) = each((568, 320), (320, 568))
  tab = open_on_phone(width, height, address: "/?sea=7&depth=2", has_touch: each(false, true))
  window = window_of(width, height)
  click_and_settle(tab, "Start the contest")
  tab.click("Pause and help")
  wait(500ms)
  expect is_in_view(tab, "h2", "dialog", window)

  lines = css(".help :is(li, p, dt, dd)")
  var was_read = tab.bounding_boxes(lines).map(_ => false)
  for _ in 0..20 {
    expect is_in_view(tab, "footer button", "dialog", window)
    (frame, footer) = (tab.bounding_box(css("dialog")), tab.bounding_box(css("dialog footer")))
    clear = BoundingBox { ..frame, height: footer.y - frame.y }
    for index, box in tab.bounding_boxes(lines) {
      if is_inside(box, clear) { was_read[index] = true }
    }

    tab.scroll_by(css("dialog"), 0.0, 60.0)
    wait(250ms)
  }

  expect was_read.size >= 4 and not was_read.has(false)
  tab.click("Carry on")
  expect not tab.is_visible("Paused")
}

test "practice's longer line has room on any screen, and takes none that the sea needs" {
  set_time_limit(120s)
  tab = start_contest(address: "/?sea=42&depth=2")
  for (width, height) in [
    (568, 320), (320, 568), (900, 600), (1199, 800), (1200, 800), (1279, 800), (1280, 800),
  ] {
    tab.resize(width, height)
    wait(250ms)

    // On a big screen the remark and the buttons lie on the sea.
    faults = faults_in(tab, window_of(width, height)).filter(fault => {
      width < 900 or fault.contains("#depth") or fault.contains(".score")
    })

    expect (width, faults) == (width, []) and tab.bounding_box(canvas).height >= 200.0
  }
}

// Each has to be wholly in view, with nothing on top of it. The chart, its legend and the eels'
// names are on the canvas.
const parts = [
  "[role=timer]", ".score", ".arena button", "canvas", "#remark", "#reading", ".kind", ".trait",
  "#gulp", "#depth",
]

// The parts that are out of view, too narrow for their words, or on top of one another.
fn faults_in(tab: BrowserTab, window: BoundingBox) -> List<Text> {
  var faults = List<Text>(), placed = List<(Text, BoundingBox)>()
  for part in parts {
    if tab.overflows_horizontally(css(part)) { faults.push("{part} overflows") }
    for box in tab.bounding_boxes(css(part)) {
      if not is_inside(box, window) { faults.push("{part} is out of view") }
      for (other, earlier) in placed {
        if box.overlaps(earlier) { faults.push("{part} is on {other}") }
      }

      placed.push((part, box))
    }
  }

  faults
}

test "no part of a phone's screen covers another, whichever way up it is" {
  set_time_limit(120s)
  tab = swallowing_on_phone(390, 800)
  for (width, height) in phone_sizes {
    tab.resize(width, height)
    expect tab.has_text(css("#remark"), "You swallowed")
    expect (width, height, faults_in(tab, window_of(width, height))) == (width, height, [])

    // A tag needs 270 pixels, and the chart and its legend 200.
    sea = tab.bounding_box(canvas)
    expect (width, height, sea.width >= 270.0 and sea.height >= 200.0) == (width, height, true)
  }
}

test "on any phone the results show the winner, and the frozen sea's panel is wide enough" {
  set_time_limit(240s)
  tab = swallowing_on_phone(390, 800)
  wait_for_results(tab)
  for (width, height) in phone_sizes {
    click_and_settle(tab, "Explore the frozen sea")
    tab.resize(width, height)
    expect (width, tab.overflows_horizontally(css("html, aside, .score"))) == (width, false)
    tab.click(role(:button, "Results"))
    wait(250ms)
    expect (width, height, shows_winner(tab, window_of(width, height))) == (width, height, true)
    expect is_in_view(tab, ".primary", "dialog", window_of(width, height))
  }
}

test "every screen fits a phone" {
  set_time_limit(240s)
  tab = open_sea()
  tab.resize(360, 740)
  expect not tab.overflows_horizontally(css("html, aside"))
  click_and_settle(tab, "Start the contest")
  expect not tab.overflows_horizontally(css("html, aside"))
  (slider, button) = (tab.bounding_box("Most richness"), tab.bounding_box(css("#gulp")))
  expect slider.y + slider.height <= button.y and button.y + button.height <= 740.0
  finish_contest(tab)
  expect not tab.overflows_horizontally(css("html, aside, .score, dialog, dialog div"))
}
