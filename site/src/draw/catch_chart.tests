import test_tabs { open_blank_tab }
import ../playing { canvas, gulp_in_sea_42, text_of }
import ../rules/mouth { Mouth, Radius }
import ./reading { seems_to_say }

fn legend_in_close_up(frame: Vector, radius: Radius) -> Legend {
  mouth = Mouth { center: Vector(300.0, -100.0), radius }
  haul = Haul { food: 123_456, junk: 7890, water: 2500 }
  legend_of(Camera { frame }.framing(mouth), Gulp { eater: :you, mouth, haul })
}

test "the legend has each part's figure under its name" {
  captions = legend_in_close_up(Vector(900.0, 700.0), 100).captions
  expect captions.map(caption => caption.text)
    == ["Food", "+123,456", "Junk", "−7,890", "Seawater", "−2,500"]
  for pair in captions.chunks(2) {
    expect pair[0].at.x == pair[1].at.x and pair[0].at.y < pair[1].at.y
  }
}

test "the legend's names are on the canvas of a small phone" {
  name = legend_in_close_up(Vector(320.0, 234.0), 40).captions[0]
  expect name.at.y >= name.size / 2.0
}

type Side = Int where 100 <= it <= 4000

test "every word of the legend is on the canvas, whatever its size" (
  width: Side,
  height: Side,
  radius: Radius,
) {
  screen = Camera { frame: Vector(F64(width), F64(height)) }
  for caption in legend_in_close_up(screen.frame, radius).captions {
    // A bold digit is at most 0.7 of its font's size across.
    reach = Vector(0.7 * F64(caption.text.char_count()), 1.0) * caption.size / 2.0
    expect screen.shows(caption.at - reach) and screen.shows(caption.at + reach)
  }
}

test "the legend is clear of the chart, whatever the canvas's size" (
  width: Side,
  height: Side,
  radius: Radius,
) {
  frame = Vector(F64(width), F64(height))
  scale = Camera { frame }.framing(Mouth { center: Vector {}, radius }).scale()
  legend = legend_in_close_up(frame, radius)
  expect legend.corner.y + legend.size.y <= frame.y / 2.0 - F64(radius) * scale + 0.01
}

test "the canvas has my score in the middle of the chart, and its parts in the legend"
    with test_tabs {
  set_time_limit(300s)
  tab = open_blank_tab()
  tab.resize(900, 600, pixel_ratio: 2.0)
  gulp_in_sea_42(tab)
  expect text_of(tab, ".score strong") == "42,517 | 0 | 0 | 0"

  box = tab.bounding_box(canvas)
  frame = Vector(box.width, box.height)

  // A close-up's radius is 0.29 of the canvas, and the score's font is 0.14 of that.
  expect seems_to_say(tab, "+42,517", frame / 2.0, 0.14 * 0.29 * min(frame.x, frame.y))

  // A hold of 1.1 seconds makes a radius of 111.
  captions = legend_in_close_up(frame, 111).captions
  for index, text in ["Food", "+54,220", "Junk", "−8,623", "Seawater", "−3,080"] {
    expect (text, seems_to_say(tab, text, captions[index].at, captions[index].size)) == (text, true)
  }
}
