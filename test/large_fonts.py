#!/usr/bin/env python3
"""The scoreboard can be read with a large browser font, which a page test can't set."""
import sys

sys.dont_write_bytecode = True
from support.chromium import expect, open_tab

# Names whatever is outside its own box, out of the window, or on top of something else.
FAULTS = """{
  const all = (selector, within = document) => [...within.querySelectorAll(selector)]
  const name = element => element.ariaLabel ?? element.textContent
  const box = element => element.getBoundingClientRect()
  const isInside = (a, b) =>
    a.left >= b.left && a.right <= b.right && a.top >= b.top && a.bottom <= b.bottom
  const overlap = (a, b) => a.left < b.right && b.left < a.right && a.top < b.bottom && b.top < a.bottom
  const faults = []
  const check = (parts, holder) => parts.forEach((part, index) => {
    if (!isInside(box(part), holder) || part.scrollWidth > part.clientWidth + 1) {
      faults.push(`${name(part)} doesn't fit`)
    }
    for (const other of parts.slice(0, index)) {
      if (overlap(box(part), box(other))) faults.push(`${name(part)} is on ${name(other)}`)
    }
  })

  check(all(".score, [role=timer], #depth p > *, .arena button"), box(all(".arena")[0]))
  for (const score of all(".score")) check(all(":scope > *", score), box(score))
  for (const pip of all(".pips i")) {
    if (box(pip).width < 5 || !isInside(box(pip), box(pip.parentNode))) faults.push("a gulp is squashed")
  }
  if (!isInside(box(all(".arena")[0]), new DOMRect(0, 0, innerWidth, innerHeight))) {
    faults.push("the arena is out of view")
  }
  faults
}"""


def expect_readable(tab, fonts, windows):
    failures = []
    for font in fonts:
        tab.call("Page.setFontSizes", fontSizes={"standard": font})
        expect(tab.run("getComputedStyle(document.documentElement).fontSize"), f"{font}px")
        for width, height in windows:
            tab.resize(width, height)
            if faults := tab.run(FAULTS):
                failures.append(f"{font} px at {width}×{height}: {', '.join(faults)}")

    assert not failures, f"{len(failures)} can't be read:\n" + "\n".join(failures[:5])


with open_tab() as tab:
    tab.gulp_in_sea_42()
    while tab.run("document.querySelectorAll('.score:has(.spent)').length") < 4:
        tab.play(1, frame_ms=250)
    expect(tab.text(".score:first-child strong"), "42,517")
    expect_readable(tab, [24], [(1024, 768), (1280, 720), (1366, 768), (1920, 1080)])

    # Practice has the longest line beside the scores, and these totals are wider than real ones.
    tab.visit("/?sea=42&depth=2")
    tab.click("Start the contest")
    tab.run("for (const total of document.querySelectorAll('.score strong')) total.textContent = '−888,888'")
    widths = [*range(1024, 1920, 16), 1920]
    expect_readable(tab, range(16, 25), [(width, height) for width in widths for height in (720, 1080)])
