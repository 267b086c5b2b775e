// Phones for the page tests, and what fits on their screens.
import test_tabs { BoundingBox, BrowserTab, css, open_blank_tab, wait }

// Each phone is here both ways up.
pub const phone_sizes = [
  (320, 568), (320, 640), (360, 640), (375, 667), (360, 740), (390, 664), (390, 800), (430, 932),
].flat_map(((short, long)) => [(short, long), (long, short)])

pub fn open_on_phone(
  width: Int,
  height: Int,
  address: Str = "/?sea=42",
  has_touch: Bool = true,
) -> BrowserTab {
  tab = open_blank_tab()
  if has_touch { tab.add_touch_screen() }
  tab.resize(width, height)
  tab.set_frame_rate(4)
  tab.visit(address)
  wait(500ms)
  tab
}

pub fn window_of(width: Int, height: Int) -> BoundingBox {
  BoundingBox { x: 0.0, y: 0.0, width: F64(width), height: F64(height) }
}

pub fn is_inside(inner: BoundingBox, outer: BoundingBox) -> Bool {
  outer.x <= inner.x
    and inner.x + inner.width <= outer.x + outer.width + 0.01
    and outer.y <= inner.y
    and inner.y + inner.height <= outer.y + outer.height + 0.01
}

// Whether all of `part` can be seen without scrolling `holder`.
pub fn is_in_view(tab: BrowserTab, part: Str, holder: Str, window: BoundingBox) -> Bool {
  boxes = tab.bounding_boxes(css("{holder} {part}"))
  not boxes.is_empty()
    and boxes.all(box => is_inside(box, window) and is_inside(box, tab.bounding_box(css(holder))))
}
