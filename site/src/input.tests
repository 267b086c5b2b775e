import test_tabs { css, wait }
import ./playing { canvas, gulp, gulps_left, open_sea, start_contest, text_of }

with test_tabs

test "holding the sea or the button inflates the mouth, and letting go anywhere gulps" {
  set_time_limit(120s)
  tab = start_contest()
  tab.hover(each(canvas, css("#gulp")))
  tab.pointer_down()
  wait(1s)
  expect text_of(tab, "#gulp") == "Let go to snap!" and gulps_left(tab) == "3 gulps left"
  tab.point_at(css("aside"), 5.0, 5.0)
  tab.pointer_up()
  wait(250ms)
  expect text_of(tab, "#gulp") == "Swallowing…" and gulps_left(tab) == "2 gulps left"
}

test "a tap or a drag costs no gulp" {
  tab = start_contest()
  tab.click(canvas)
  tab.pointer_down()
  tab.point_at(canvas, 100.0, 100.0)
  wait(1s)
  tab.pointer_up()
  wait(250ms)
  expect text_of(tab, "#gulp") == "Hold to gulp" and gulps_left(tab) == "3 gulps left"
}

type Interruption = escape | second_finger | phone_call | another_tab

test "a hold that's interrupted costs no gulp" {
  set_time_limit(120s)
  tab = start_contest()
  for interruption in Interruption.all {
    tab.finger_down(canvas, 400.0, 400.0)
    wait(750ms)
    expect text_of(tab, "#gulp") == "Let go to snap!"
    match interruption {
      :escape => tab.press("escape")
      :phone_call => tab.cancel_touch()
      :second_finger => {
        tab.finger_down(canvas, 500.0, 400.0, finger: 2)
        tab.finger_up(finger: 2)
      }
      :another_tab => {
        tab.hide()
        tab.show()
      }
    }

    if interruption is not :phone_call { tab.finger_up() }
    wait(500ms)
    expect text_of(tab, "#gulp") == "Hold to gulp" and gulps_left(tab) == "3 gulps left"
  }
}

test "a hold while the eel is still swallowing costs no gulp" {
  tab = start_contest()
  gulp(tab, 500ms)
  gulp(tab, 500ms)
  expect gulps_left(tab) == "2 gulps left"
}

test "the wheel zooms in as far as the limit" {
  set_time_limit(120s)
  tab = start_contest()
  expect tab.is_disabled("Zoom out")
  for _ in 0..30 { tab.scroll_by(canvas, 0.0, -200.0) }
  expect tab.is_disabled("Zoom in") and tab.is_enabled("Zoom out")
}

test "a second finger that brushes the button doesn't end the first one's hold" {
  tab = start_contest()
  tab.finger_down(css("#gulp"), 30.0, 20.0)
  wait(500ms)
  tab.finger_down(css("#gulp"), 130.0, 20.0, finger: 2)
  tab.finger_up(finger: 2)
  wait(250ms)
  expect gulps_left(tab) == "3 gulps left"
}

type Holder = finger_on_sea | finger_on_button | space

test "a hold lasts until its own finger or key is lifted, whatever else is" {
  set_time_limit(240s)
  holder = each(Holder.all)
  tab = start_contest()
  match holder {
    :finger_on_sea => tab.finger_down(canvas, 400.0, 400.0)
    :finger_on_button => tab.finger_down(css("#gulp"), 30.0, 20.0)
    :space => tab.key_down("space")
  }

  wait(750ms)
  for place in [canvas, css("#gulp")] {
    tab.right_click(place)
    tab.hover(css("[role=timer]"))
    tab.pointer_down()
    tab.point_at(place, 130.0, 20.0)
    tab.pointer_up()

    // Two fingers on the sea would be a pinch.
    if place == canvas and holder is :finger_on_sea { continue }
    tab.finger_down(place, 130.0, 20.0, finger: 2)
    tab.finger_up(finger: 2)
  }

  tab.press(if holder is :space { "left" } else { "space" })
  wait(250ms)
  expect (text_of(tab, "#gulp"), gulps_left(tab)) == ("Let go to snap!", "3 gulps left")
  if holder is :space { tab.key_up("space") } else { tab.finger_up() }
  wait(250ms)
  expect gulps_left(tab) == "2 gulps left"
}

// A page test draws a frame at each key, but a press on the sea becomes a hold 250 ms later.
test "a hold that begins 100 ms before the bell spends no gulp, and one that begins 600 before does" {
  set_time_limit(240s)
  (lead, left) = each((100ms, "3 gulps left"), (600ms, "2 gulps left"))
  tab = open_sea()

  // This makes a 250 ms frame end 100 ms before the bell.
  wait(100ms)
  tab.click("Start the contest")
  wait(60s - lead - 250ms)
  tab.finger_down(canvas, 400.0, 400.0)
  wait(1500ms)
  expect text_of(tab, "[role=timer]") == "0" and gulps_left(tab) == left
}
