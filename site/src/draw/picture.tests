import test_tabs { BrowserTab, TestColor, css, wait }
import ../colors
import ../playing {
  canvas, click_and_settle, finish_contest, go_to_close_up, gulp, open_frozen_sea, open_sea,
  start_contest, text_of,
}
import ./reading { colors_round, glance, middle_of }

with test_tabs

const players_pink = TestColor { r: 255, g: 165, b: 215, a: 255 }

test "the canvas shows only what the filter does" {
  tab = start_contest()
  tab.click(css("#tune-shrimp"))
  wait(250ms)
  expect colors_round(tab, middle_of(tab), 110.0, 24).sum(color => color.r - color.b) > 0
  tab.click(css("#tune-sparkle"))
  wait(250ms)
  expect colors_round(tab, middle_of(tab), 110.0, 24).sum(color => color.r - color.b) < -500
}

test "the frozen sea is filmed again for each new filter" {
  set_time_limit(240s)
  tab = start_contest()
  finish_contest(tab)
  tab.click("Explore the frozen sea")
  wait(1s)

  // Nearly all the shrimp have been eaten by now, so this looks at a spiral of copepods.
  spiral = Vector(786.0, 493.0)
  tab.click(css("#tune-copepod"))
  wait(250ms)
  expect colors_round(tab, spiral, 12.0, 24).sum(color => color.r - color.b) > 1000
  tab.click(css("#tune-sparkle"))
  wait(250ms)
  expect colors_round(tab, spiral, 12.0, 24).all(color => color.r < color.b)
}

test "the eel swims to a tap, and its outline is drawn there at its true size" {
  set_time_limit(120s)
  tab = start_contest()
  tab.point_at(canvas, 800.0, 660.0)
  tab.pointer_down()
  tab.pointer_up()
  wait(5s)
  tab.key_down("space")
  wait(1s)

  // The radius is 103 units, and a unit is 0.65 pixels.
  outline = colors_round(tab, Vector(800.0, 660.0), 66.95, 8)
  expect outline.all(color => color == players_pink)
}

test "the keys swim the eel as far as the sea's corner" {
  set_time_limit(120s)
  (across, down, way) = each(("right", "w", Vector(1.0, -1.0)), ("a", "down", Vector(-1.0, 1.0)))
  tab = start_contest()
  tab.key_down(across)
  tab.key_down(down)
  wait(6s)
  tab.key_down("space")
  wait(1s)

  corner = middle_of(tab) + Vector(way.x * 468.0, way.y * 351.0)
  on_outline = corner - way.unit() * 66.95
  expect tab.color_at(canvas, on_outline.x, on_outline.y) == players_pink
}

test "a drag pans the sea, and leaves the eel where it was" {
  tab = start_contest()
  tab.click("Zoom in")
  wait(500ms)
  tab.point_at(canvas, 100.0, 100.0)
  tab.pointer_down()
  tab.point_at(canvas, 300.0, 150.0)
  tab.pointer_up()
  tab.key_down("space")
  wait(1s)

  // The eel starts 40 units below the middle, and a unit is now 1.3 pixels.
  center = middle_of(tab) + Vector(0.0, 52.0) + Vector(200.0, 50.0)
  expect colors_round(tab, center, 133.9, 4).all(color => color == players_pink)
}

test "the chart has food first and seawater last, in a close-up" {
  set_time_limit(120s)
  tab = start_contest()
  tab.click(css("#tune-shrimp"))
  wait(3s)
  gulp(tab, 1s)
  wait(1500ms)

  // Of these 40 samples, about 28 should be food, 10 junk and 2 seawater.
  ring = colors_round(tab, middle_of(tab), middle_of(tab).y * 0.58 * 0.7, 40)
  expect ring[..26].all(color => color.r > color.b)
  expect ring[30..].all(color => color.b > color.r)
  expect ring[39].b > 140
}

fn is_shade_of(seen: TestColor, color: colors.Color) -> Bool {
  shade = F64(seen.b) / F64(color.blue)
  shade > 0.4
    and (F64(seen.r) - F64(color.red) * shade).abs() < 15.0
    and (F64(seen.g) - F64(color.green) * shade).abs() < 15.0
}

test "a long search draws an arrow in each rival's color" {
  set_time_limit(120s)
  tab = open_sea()
  tab.click("Start the contest")
  wait(250ms)
  tab.press("3")
  for is_long in [false, true] {
    wait(if is_long { 6500ms } else { 250ms })
    ring = colors_round(tab, middle_of(tab) + Vector(0.0, 26.0), 80.0, 150)
    expect ring.any(color => color.g > 200 and color.r < color.g and color.b < 100) == is_long
    expect ring.any(color => is_shade_of(color, colors.of_eel(:morag))) == is_long

    // Rain on a shrimp can pass for Morag's lilac, so it has to be seen on her side too.
    expect ring[..38].any(color => is_shade_of(color, colors.of_eel(:morag))) == is_long

    // Barrel is the most patient, so its arrow takes longer to brighten.
    if is_long { wait(3s) }
    later = colors_round(tab, middle_of(tab) + Vector(0.0, 26.0), 35.0, 100)
    expect later.any(color => is_shade_of(color, colors.of_eel(:barrel))) == is_long
  }
}

test "the keys pan the sea, and leave the eel where it was" {
  tab = start_contest()
  for key in ["e", "j", "j", "i"] { tab.press(key) }
  tab.key_down("space")
  wait(1s)

  center = middle_of(tab) + Vector(0.0, 52.0) + Vector(64.0, 32.0)
  expect colors_round(tab, center, 133.9, 4).all(color => color == players_pink)
}

test "F brings an eel that's out of view back to the middle" {
  set_time_limit(120s)
  tab = open_sea(address: "/?sea=42")
  tab.resize(1280, 800)
  click_and_settle(tab, "Start the contest")
  tab.key_down("d")
  wait(2s)
  tab.key_up("d")
  wait(1s)
  for _ in 0..2 { tab.press("e") }
  wait(250ms)

  // An eel that's out of view has a pointer at the canvas's edge.
  expect tab.color_at(canvas, 921.0, 474.0) == players_pink

  tab.press("f")
  wait(1s)
  tab.key_down("space")
  wait(1s)

  // The radius is 103 units, and a unit is now 2.6 pixels.
  expect colors_round(tab, middle_of(tab), 267.8, 8).all(color => color == players_pink)
  expect text_of(tab, "#remark") == "Let go to snap. A bigger mouth takes in more seawater."
}

type Look = zoom_in | zoom_out | drag(Vector) | tag

fn look_by_mouse(tab: BrowserTab, look: Look) {
  match look {
    :zoom_in => tab.click("Zoom in")
    :zoom_out => tab.click("Zoom out")
    :tag => tab.point_at(canvas, middle_of(tab).x, middle_of(tab).y)
    :drag(shift) => {
      tab.point_at(canvas, 100.0, 100.0)
      tab.pointer_down()
      tab.point_at(canvas, 100.0 + shift.x, 100.0 + shift.y)
      tab.pointer_up()
    }
  }
}

test "each way that a mouse can look at the frozen sea has a key that shows the same" {
  set_time_limit(240s)
  tab = open_frozen_sea()
  for _ in 0..4 { tab.press("e") }
  close_up = glance(tab)
  for (key, look) in [
    ("e", Look.zoom_in), ("q", Look.zoom_out), ("t", Look.tag),
    ("i", Look.drag(Vector(0.0, 32.0))), ("k", Look.drag(Vector(0.0, -32.0))),
    ("j", Look.drag(Vector(32.0, 0.0))), ("l", Look.drag(Vector(-32.0, 0.0))),
  ] {
    tab.press(key)
    by_key = glance(tab)
    if look is :tag { tab.press(key) }
    go_to_close_up(tab)
    expect glance(tab) == close_up

    look_by_mouse(tab, look)
    expect (key, glance(tab)) == (key, by_key) and by_key != close_up
    go_to_close_up(tab)
  }
}
