import test_tabs { BrowserTab, TestColor, css, wait }
import ./playing { canvas, open_frozen_sea, text_of }

with test_tabs

// These are pixels of `frozen_close_up`.
const a_sparkle = Vector(466.0, 297.0)
const empty_water = Vector(780.0, 400.0)

fn frozen_close_up() -> BrowserTab {
  tab = open_frozen_sea()
  tab.click(css("#tune-sparkle"))
  tab.type("Mouth", "20")
  for _ in 0..6 { tab.press("e") }
  wait(250ms)
  tab
}

fn tap_sea(tab: BrowserTab, pixel: Vector) {
  tab.finger_down(canvas, pixel.x, pixel.y)
  tab.finger_up()
  wait(250ms)
}

// This row of pixels runs through the white title of that sparkle's tag.
fn tags_title(tab: BrowserTab) -> List<TestColor> {
  List.filled_by(40, step => tab.color_at(canvas, a_sparkle.x - 40.0 + F64(step) * 2.0, 224.0))
}

fn is_tagged(tab: BrowserTab) -> Bool { tags_title(tab).count(color => color.r > 200) > 5 }

test "a finger's tap tags an animal and moves the ghost, and a tap on empty water takes the tag off" {
  set_time_limit(240s)
  tab = frozen_close_up()
  figures = text_of(tab, "dd")
  expect not is_tagged(tab)
  tap_sea(tab, a_sparkle)
  wait(1s)
  expect is_tagged(tab) and text_of(tab, "dd") != figures
  tap_sea(tab, empty_water)
  expect not is_tagged(tab)

  // A tap from afar tags nothing, then or later.
  tab.click("Show all")
  wait(250ms)
  tap_sea(tab, a_sparkle)
  untagged = tags_title(tab)
  tab.point_at(canvas, 5.0, 5.0)
  wait(250ms)
  expect tags_title(tab) == untagged
  tap_sea(tab, a_sparkle)
  for _ in 0..6 { tab.press("e") }
  wait(250ms)
  expect not is_tagged(tab)
}

type Touch = resting | hold | drag | pinch | interrupted

test "a tap shows the tag that a mouse does, until any other touch on the sea" {
  set_time_limit(240s)
  tab = frozen_close_up()
  tab.point_at(canvas, a_sparkle.x, a_sparkle.y)
  wait(250ms)
  by_mouse = tags_title(tab)
  expect is_tagged(tab)
  tab.hover(css("[role=timer]"))
  for touch in Touch.all {
    tap_sea(tab, a_sparkle)
    tab.tap(css("#hunt"))
    expect (touch, tags_title(tab) == by_mouse) == (touch, true)

    tab.finger_down(canvas, a_sparkle.x, a_sparkle.y)
    match touch {
      :resting => expect not is_tagged(tab)
      :hold => wait(500ms)
      :drag => for x in [400.0, a_sparkle.x] { tab.finger_move(canvas, x, a_sparkle.y) }
      :pinch => {
        tab.finger_down(canvas, empty_water.x, empty_water.y, finger: 2)
        tab.finger_up(finger: 2)
      }
      :interrupted => tab.cancel_touch()
    }

    if touch is not :interrupted { tab.finger_up() }
    wait(250ms)

    // A finger that only rested for a moment has tapped again.
    expect (touch, is_tagged(tab)) == (touch, touch is :resting)
  }
}
