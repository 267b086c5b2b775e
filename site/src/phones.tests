// The layout on small phones.
import test_tabs { BoundingBox, BrowserTab, css, open_blank_tab, role, wait }
import ./playing { canvas, gulp }

with test_tabs

// Two seconds after a gulp of shrimp, when the chart is in close-up.
fn swallowing_on_phone(width: Int, height: Int) -> BrowserTab {
  tab = open_blank_tab()
  tab.add_touch_screen()
  tab.resize(width, height)
  tab.set_frame_rate(4)
  tab.visit("/?sea=42")
  tab.click("Start the contest")
  tab.click(css("#tune-shrimp"))
  wait(7s)
  gulp(tab, 1100ms)
  wait(1750ms)
  tab
}

fn is_inside(inner: BoundingBox, outer: BoundingBox) -> Bool {
  outer.x <= inner.x
    and inner.x + inner.width <= outer.x + outer.width + 0.01
    and outer.y <= inner.y
    and inner.y + inner.height <= outer.y + outer.height + 0.01
}

fn window_of(width: Int, height: Int) -> BoundingBox {
  BoundingBox { x: 0.0, y: 0.0, width: F64(width), height: F64(height) }
}

fn shows_winner(tab: BrowserTab, window: BoundingBox) -> Bool {
  [css("dialog h2"), css("dialog tbody tr:first-child")].all(part => {
    box = tab.bounding_box(part)
    is_inside(box, window)
      and is_inside(box, tab.bounding_box(css("dialog")))
      and not box.overlaps(tab.bounding_box(css("dialog footer")))
  })
}

test "on the smallest phone the scores, the chart, the remark and the sliders can all be read" {
  set_time_limit(120s)
  (width, height) = each((568, 320), (320, 568))
  tab = swallowing_on_phone(width, height)
  expect tab.has_text(css("#remark"), "You swallowed")
  expect not tab.overflows_horizontally(css("html, .score"))
  for cover in [css("#remark"), "Pause and help"] {
    expect not tab.bounding_box(cover).overlaps(tab.bounding_box(canvas))
  }

  (slider, button) = (tab.bounding_box("Most richness"), tab.bounding_box(css("#gulp")))
  expect slider.y + slider.height <= button.y and is_inside(button, window_of(width, height))
}

test "on a small phone the results open showing who won" {
  set_time_limit(240s)
  (width, height) = each((568, 320), (320, 568), (667, 375), (390, 800))
  tab = swallowing_on_phone(width, height)
  wait(54s)
  expect tab.texts(css("dialog h2")) == ["You win!"]
  expect shows_winner(tab, window_of(width, height))
}

// Each has to be wholly in view, with nothing on top of it. The chart, its legend and the eels'
// names are on the canvas.
const parts = [
  "[role=timer]", ".score", ".arena button", "canvas", "#remark", "#reading", ".kind", ".trait",
  "#gulp", "#depth",
]

// The parts that are out of view, too narrow for their words, or on top of one another.
fn faults_in(tab: BrowserTab, window: BoundingBox) -> List<Text> {
  var faults = List<Text>(), placed = List<(Text, BoundingBox)>()
  for part in parts {
    if tab.overflows_horizontally(css(part)) { faults.push("{part} overflows") }
    for box in tab.bounding_boxes(css(part)) {
      if not is_inside(box, window) { faults.push("{part} is out of view") }
      for (other, earlier) in placed {
        if box.overlaps(earlier) { faults.push("{part} is on {other}") }
      }

      placed.push((part, box))
    }
  }

  faults
}

const phones = [
  (320, 568), (320, 640), (360, 640), (375, 667), (360, 740), (390, 664), (390, 800), (430, 932),
]

test "no part of a phone's screen covers another, whichever way up it is" {
  set_time_limit(120s)
  tab = swallowing_on_phone(390, 800)
  for (short, long) in phones {
    for (width, height) in [(short, long), (long, short)] {
      tab.resize(width, height)
      expect tab.has_text(css("#remark"), "You swallowed")
      expect (width, height, faults_in(tab, window_of(width, height))) == (width, height, [])

      // A tag needs 270 pixels, and the chart and its legend 200.
      sea = tab.bounding_box(canvas)
      expect (width, height, sea.width >= 270.0 and sea.height >= 200.0) == (width, height, true)
    }
  }
}

test "on any phone the results show the winner, and the frozen sea's panel is wide enough" {
  set_time_limit(240s)
  tab = swallowing_on_phone(390, 800)
  wait(54s)
  for (short, long) in phones {
    for (width, height) in [(short, long), (long, short)] {
      tab.click("Explore the frozen sea")
      tab.resize(width, height)
      expect (width, tab.overflows_horizontally(css("html, aside, .score"))) == (width, false)
      tab.click(role(:button, "Results"))
      wait(250ms)
      expect (width, height, shows_winner(tab, window_of(width, height))) == (width, height, true)
    }
  }
}
