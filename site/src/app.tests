import test_tabs { css, open_tab, wait }

test "the sea glows in the middle, and is dark in the corner" with test_tabs {
  tab = open_tab("/?sea=1")
  wait(100ms)
  (middle, corner) =
    (tab.color_at(css("canvas"), 640.0, 400.0), tab.color_at(css("canvas"), 2.0, 2.0))
  expect middle.r + middle.g + middle.b > 50
  expect corner.r + corner.g + corner.b < 40
}

test "the wheel zooms in as far as the limit" with test_tabs {
  tab = open_tab("/?sea=1")
  expect tab.is_disabled("Zoom out")
  for _ in 0..30 { tab.scroll_by(css("canvas"), 0.0, -200.0) }
  expect tab.is_disabled("Zoom in") and tab.is_enabled("Zoom out")
}
