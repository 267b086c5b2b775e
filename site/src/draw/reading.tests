// Reads colors and words off the canvas, for the page tests.
import math { tau }
import test_tabs { BrowserTab, TestColor, wait }
import ../playing { canvas }
import ../rules/vector { Vector }

pub fn middle_of(tab: BrowserTab) -> Vector {
  box = tab.bounding_box(canvas)
  Vector(box.width, box.height) / 2.0
}

// The colors round a circle, clockwise from its top.
pub fn colors_round(tab: BrowserTab, center: Vector, radius: F64, count: Size) -> List<TestColor> {
  var found = List<TestColor>()
  for step in 0..count {
    at = center + Vector.at_angle(((F64(step) + 0.5) / F64(count) - 0.25) * tau) * radius
    found.push(tab.color_at(canvas, at.x, at.y))
  }

  found
}

// This ring crosses the tag of an animal that's in the middle.
pub fn glance(tab: BrowserTab) -> List<TestColor> {
  wait(250ms)
  colors_round(tab, middle_of(tab) - Vector(0.0, 50.0), 30.0, 16)
}

// Whether the canvas has what looks like `text` round `middle`, in a font of this `size`. It
// doesn't know the font, so it goes by how many glyphs there are, and how many loops there are in
// each. Small words need a pixel ratio of 2.
pub fn seems_to_say(tab: BrowserTab, text: Str, middle: Vector, size: F64) -> Bool {
  reach = Vector(0.36 * F64(text.char_count()) + 0.2, 0.65) * size
  loops_at(tab, middle, reach, size / 18.0) == loops_in(text)
}

// The loops in each glyph of `text`. It knows only digits, and the letters of the chart's legend.
fn loops_in(text: Str) -> List<Int> {
  var loops = List<Int>()
  for glyph in text.chars {
    loops.push(match glyph {
      '8' => 2
      '0' | '4' | '6' | '9' | 'a' | 'd' | 'e' | 'o' => 1
      else => 0
    })
  }

  loops
}

// The loops in each bright glyph within `reach` of `middle`, from left to right. It looks every
// `step` pixels.
fn loops_at(tab: BrowserTab, middle: Vector, reach: Vector, step: F64) -> List<Int> {
  columns = (reach.x * 2.0 / step).to_int_clamped()
  rows = (reach.y * 2.0 / step).to_int_clamped()
  var is_ink = List<Bool>()
  for column in 0..columns {
    for row in 0..rows {
      at = middle - reach + Vector(F64(column), F64(row)) * step
      color = tab.color_at(canvas, at.x, at.y)
      is_ink.push(max(color.r, color.b) > 150)
    }
  }

  // The first region is the background. Each later blank one is a loop of the glyph just above it.
  firsts = regions_of(is_ink, rows)
  starts = List.filled_by(firsts.size, spot => spot).filter(spot => firsts[spot] == spot)
  starts
    .filter(glyph => is_ink[glyph])
    .map(glyph => starts.count(gap => gap > 0 and not is_ink[gap] and firsts[gap - 1] == glyph))
}

// For each spot, the first of all those that it's joined to by its own shade.
fn regions_of(is_ink: [Bool], rows: Int) -> List<Int> {
  var firsts = List.filled(is_ink.size, -1)
  for first in 0..is_ink.size {
    var pending: List<Int> = [first]
    while pending.pop() is some(spot) {
      if is_ink.get(spot) != is_ink[first] or firsts[spot] >= 0 { continue }
      firsts[spot] = first
      pending.extend([spot - 1, spot + 1, spot - rows, spot + rows])
    }
  }

  firsts
}
