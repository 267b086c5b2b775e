import test_tabs { BrowserTab, TestColor, css, wait }
import ../colors
import ../playing {
  canvas, click_and_settle, finish_contest, go_to_close_up, gulp, open_frozen_sea, open_sea,
  start_contest, text_of,
}
import ./reading { colors_round, glance, middle_of }

with test_tabs

const players_pink = TestColor { r: 255, g: 165, b: 215, a: 255 }

test "the canvas shows only what the filter does" {
  tab = start_contest()
  tab.click(css("#tune-shrimp"))
  wait(250ms)
  expect colors_round(tab, middle_of(tab), 110.0, 24).sum(color => color.r - color.b) > 0
  tab.click(css("#tune-sparkle"))
  wait(250ms)
  expect colors_round(tab, middle_of(tab), 110.0, 24).sum(color => color.r - color.b) < -500
}

test "the frozen sea is filmed again for each new filter" {
  set_time_limit(240s)
  tab = start_contest()
  finish_contest(tab)
  tab.click("Explore the frozen sea")
  wait(1s)

  // Nearly all the shrimp have been eaten by now, so this looks at a spiral of copepods.
  spiral = Vector(786.0, 493.0)
  tab.click(css("#tune-copepod"))
  wait(250ms)
  expect colors_round(tab, spiral, 12.0, 24).sum(color => color.r - color.b) > 1000
  tab.click(css("#tune-sparkle"))
  wait(250ms)
  expect colors_round(tab, spiral, 12.0, 24).all(color => color.r < color.b)
}

test "the eel swims to a tap, and its outline is drawn there at its true size" {
  set_time_limit(120s)
  tab = start_contest()
  tab.point_at(canvas, 800.0, 660.0)
  tab.pointer_down()
  tab.pointer_up()
  wait(5s)
  tab.key_down("space")
  wait(1s)

  // The radius is 103 units, and a unit is 0.65 pixels.
  outline = colors_round(tab, Vector(800.0, 660.0), 66.95, 8)
  expect outline.all(color => color == players_pink)
}

test "the keys swim the eel as far as the sea's corner" {
  set_time_limit(120s)
  (across, down, way) = each(("right", "w", Vector(1.0, -1.0)), ("a", "down", Vector(-1.0, 1.0)))
  tab = start_contest()
  tab.key_down(across)
  tab.key_down(down)
  wait(6s)
  tab.key_down("space")
  wait(1s)

  corner = middle_of(tab) + Vector(way.x * 468.0, way.y * 351.0)
  on_outline = corner - way.unit() * 66.95
  expect tab.color_at(canvas, on_outline.x, on_outline.y) == players_pink
}

test "a drag pans the sea, and leaves the eel where it was" {
  tab = start_contest()
  tab.click("Zoom in")
  wait(500ms)
  tab.point_at(canvas, 100.0, 100.0)
  tab.pointer_down()
  tab.point_at(canvas, 300.0, 150.0)
  tab.pointer_up()
  tab.key_down("space")
  wait(1s)

  // The eel starts 40 units below the middle, and a unit is now 1.3 pixels.
  center = middle_of(tab) + Vector(0.0, 52.0) + Vector(200.0, 50.0)
  expect colors_round(tab, center, 133.9, 4).all(color => color == players_pink)
}

test "the chart has food first and seawater last, in a close-up" {
  set_time_limit(120s)
  tab = start_contest()
  tab.click(css("#tune-shrimp"))
  wait(3s)
  gulp(tab, 1s)
  wait(1500ms)

  // Of these 40 samples, about 28 should be food, 10 junk and 2 seawater.
  ring = colors_round(tab, middle_of(tab), middle_of(tab).y * 0.58 * 0.7, 40)
  expect ring[..26].all(color => color.r > color.b)
  expect ring[30..].all(color => color.b > color.r)
  expect ring[39].b > 140
}

fn is_shade_of(seen: TestColor, color: colors.Color) -> Bool {
  shade = F64(seen.b) / F64(color.blue)
  shade > 0.4
    and (F64(seen.r) - F64(color.red) * shade).abs() < 15.0
    and (F64(seen.g) - F64(color.green) * shade).abs() < 15.0
}

test "a long search draws an arrow in each rival's color" {
  set_time_limit(120s)
  tab = open_sea()
  tab.click("Start the contest")
  wait(250ms)
  tab.press("3")
  for is_long in [false, true] {
    wait(if is_long { 6500ms } else { 250ms })
    ring = colors_round(tab, middle_of(tab) + Vector(0.0, 26.0), 80.0, 150)
    expect ring.any(color => color.g > 200 and color.r < color.g and color.b < 100) == is_long
    expect ring.any(color => is_shade_of(color, colors.of_eel(:morag))) == is_long

    // Rain on a shrimp can pass for Morag's lilac, so it has to be seen on her side too.
    expect ring[..38].any(color => is_shade_of(color, colors.of_eel(:morag))) == is_long

    // Barrel is the most patient, so its arrow takes longer to brighten.
    if is_long { wait(3s) }
    later = colors_round(tab, middle_of(tab) + Vector(0.0, 26.0), 35.0, 100)
    expect later.any(color => is_shade_of(color, colors.of_eel(:barrel))) == is_long
  }
}

test "the keys pan the sea, and leave the eel where it was" {
  tab = start_contest()
  for key in ["e", "j", "j", "i"] { tab.press(key) }
  tab.key_down("space")
  wait(1s)

  center = middle_of(tab) + Vector(0.0, 52.0) + Vector(64.0, 32.0)
  expect colors_round(tab, center, 133.9, 4).all(color => color == players_pink)
}

test "F brings an eel that's out of view back to the middle" {
  set_time_limit(120s)
  tab = open_sea(address: "/?sea=42")
  tab.resize(1280, 800)
  click_and_settle(tab, "Start the contest")
  tab.key_down("d")
  wait(2s)
  tab.key_up("d")
  wait(1s)
  for _ in 0..2 { tab.press("e") }
  wait(250ms)

  // An eel that's out of view has a pointer at the canvas's edge.
  expect tab.color_at(canvas, 921.0, 474.0) == players_pink

  tab.press("f")
  wait(1s)
  tab.key_down("space")
  wait(1s)

  // The radius is 103 units, and a unit is now 2.6 pixels.
  expect colors_round(tab, middle_of(tab), 267.8, 8).all(color => color == players_pink)
  expect text_of(tab, "#remark") == "Let go to snap. A bigger mouth takes in more seawater."
}

type Look = zoom_in | zoom_out | drag(Vector) | tag

fn look_by_mouse(tab: BrowserTab, look: Look) {
  match look {
    :zoom_in => tab.click("Zoom in")
    :zoom_out => tab.click("Zoom out")
    :tag => tab.point_at(canvas, middle_of(tab).x, middle_of(tab).y)
    :drag(shift) => {
      tab.point_at(canvas, 100.0, 100.0)
      tab.pointer_down()
      tab.point_at(canvas, 100.0 + shift.x, 100.0 + shift.y)
      tab.pointer_up()
    }
  }
}

test "each way that a mouse can look at the frozen sea has a key that shows the same" {
  set_time_limit(240s)
  tab = open_frozen_sea()
  for _ in 0..4 { tab.press("e") }
  close_up = glance(tab)
  for (key, look) in [
    ("e", Look.zoom_in), ("q", Look.zoom_out), ("t", Look.tag),
    ("i", Look.drag(Vector(0.0, 32.0))), ("k", Look.drag(Vector(0.0, -32.0))),
    ("j", Look.drag(Vector(32.0, 0.0))), ("l", Look.drag(Vector(-32.0, 0.0))),
  ] {
    tab.press(key)
    by_key = glance(tab)
    if look is :tag { tab.press(key) }
    go_to_close_up(tab)
    expect glance(tab) == close_up

    look_by_mouse(tab, look)
    expect (key, glance(tab)) == (key, by_key) and by_key != close_up
    go_to_close_up(tab)
  }
}

test "up close, holding T shows a tag that stays" {
  set_time_limit(240s)
  tab = open_frozen_sea()
  for _ in 0..4 { tab.press("e") }
  untagged = glance(tab)
  tab.key_down("t")
  tagged = glance(tab)
  for _ in 0..3 {
    tab.key_repeat("t")
    expect glance(tab) == tagged
  }

  tab.key_up("t")
  expect glance(tab) == tagged and tagged != untagged
}

// WASD and the arrows are left out, since they steer whether or not they repeat.
const keyboard =
  "escape enter space 0 1 2 3 4 5 6 7 8 9 + = - b c e f g h i j k l m n o p q r t u v x y z"

test "a key's repeats go on zooming or panning, and change nothing else that shows" {
  set_time_limit(600s)
  tab = open_frozen_sea()  // It keeps still, so whatever changes is the key's doing.
  var repeating = List<Text>()
  for key in keyboard.split(' ') {
    go_to_close_up(tab)
    tab.press("0")
    tab.focus(css("#tune-sparkle"))
    tab.key_down(key)

    // Someone can carry on with the mouse while the key that paused is still down.
    if tab.is_visible("Paused") { click_and_settle(tab, "Carry on") }
    before = (glance(tab), tab.screen())
    tab.key_repeat(key)
    if (glance(tab), tab.screen()) != before { repeating.push(key) }
    tab.key_up(key)
    if tab.is_visible("Paused") { click_and_settle(tab, "Carry on") }
  }

  expect repeating.join(" ") == "+ = - e i j k l q"
}

// These are pixels of `frozen_close_up`.
const a_sparkle = Vector(466.0, 297.0)
const empty_water = Vector(780.0, 400.0)

fn frozen_close_up() -> BrowserTab {
  tab = open_frozen_sea()
  tab.click(css("#tune-sparkle"))
  tab.type("Mouth", "20")
  for _ in 0..6 { tab.press("e") }
  wait(250ms)
  tab
}

fn tap_sea(tab: BrowserTab, pixel: Vector) {
  tab.finger_down(canvas, pixel.x, pixel.y)
  tab.finger_up()
  wait(250ms)
}

// This row of pixels runs through the white title of that sparkle's tag.
fn tags_title(tab: BrowserTab) -> List<TestColor> {
  List.filled_by(40, step => tab.color_at(canvas, a_sparkle.x - 40.0 + F64(step) * 2.0, 224.0))
}

fn is_tagged(tab: BrowserTab) -> Bool { tags_title(tab).count(color => color.r > 200) > 5 }

test "a finger's tap tags an animal and moves the ghost, and a tap on empty water takes the tag off" {
  set_time_limit(240s)
  tab = frozen_close_up()
  figures = text_of(tab, "dd")
  expect not is_tagged(tab)
  tap_sea(tab, a_sparkle)
  wait(1s)
  expect is_tagged(tab) and text_of(tab, "dd") != figures
  tap_sea(tab, empty_water)
  expect not is_tagged(tab)

  // A tap from afar tags nothing, then or later.
  tab.click("Show all")
  wait(250ms)
  tap_sea(tab, a_sparkle)
  untagged = tags_title(tab)
  tab.point_at(canvas, 5.0, 5.0)
  wait(250ms)
  expect tags_title(tab) == untagged
  tap_sea(tab, a_sparkle)
  for _ in 0..6 { tab.press("e") }
  wait(250ms)
  expect not is_tagged(tab)
}

type Touch = resting | hold | drag | pinch | interrupted

test "a tap shows the tag that a mouse does, until any other touch on the sea" {
  set_time_limit(240s)
  tab = frozen_close_up()
  tab.point_at(canvas, a_sparkle.x, a_sparkle.y)
  wait(250ms)
  by_mouse = tags_title(tab)
  expect is_tagged(tab)
  tab.hover(css("[role=timer]"))
  for touch in Touch.all {
    tap_sea(tab, a_sparkle)
    tab.tap(css("#hunt"))
    expect (touch, tags_title(tab) == by_mouse) == (touch, true)

    tab.finger_down(canvas, a_sparkle.x, a_sparkle.y)
    match touch {
      :resting => expect not is_tagged(tab)
      :hold => wait(500ms)
      :drag => for x in [400.0, a_sparkle.x] { tab.finger_move(canvas, x, a_sparkle.y) }
      :pinch => {
        tab.finger_down(canvas, empty_water.x, empty_water.y, finger: 2)
        tab.finger_up(finger: 2)
      }
      :interrupted => tab.cancel_touch()
    }

    if touch is not :interrupted { tab.finger_up() }
    wait(250ms)

    // A finger that only rested for a moment has tapped again.
    expect (touch, is_tagged(tab)) == (touch, touch is :resting)
  }
}
