#!/usr/bin/env python3
"""Back can't revive a dive. A page test's Back loads the page afresh, where a browser may keep it."""
import sys

sys.dont_write_bytecode = True
from support.chromium import expect, open_tab


def wait_for_results(tab):
    while not tab.text("#outcome"):
        tab.play(1, frame_ms=250)


def leave_for(tab, address):
    tab.run("window.wasKept = true")
    tab.visit(address)


def go_back(tab):
    history = tab.call("Page.getNavigationHistory")
    tab.call("Page.navigateToHistoryEntry", entryId=history["entries"][history["currentIndex"] - 1]["id"])
    tab.wait_until("window.wasKept")
    tab.play(0.5)


def pass_the_midnight(tab):
    for food, thumb, level in [
        ("Shrimp", "Most size", 57), ("Lanternfish", "Most richness", 82), ("Krill", "Least size", 29),
    ]:
        tab.click(food)
        tab.run(f"""{{
          const thumb = document.querySelector("[aria-label='{thumb}']")
          thumb.value = {level}
          thumb.dispatchEvent(new Event("input", {{ bubbles: true }}))
        }}""")
        tab.play(6.5)
        tab.gulp()
        tab.click("Light all")
        tab.play(3.5)
    wait_for_results(tab)


def expect_only_practice(tab):
    expect(tab.text("#depth span"), "Practice · Target: win with 15,000")
    pass_the_midnight(tab)
    expect(tab.text("#outcome, dialog dd"), "You passed the Midnight, in practice. | 42,517")
    tab.visit("/?sea=7")
    expect(tab.text("#resume, #best-dive"), "Your best dive is 42,517.")


with open_tab() as tab:
    tab.gulp_in_sea_42()
    wait_for_results(tab)
    tab.click("Dive deeper")
    tab.visit("/?sea=42&depth=2")
    expect(tab.text("#sum"), "Your sum so far is 42,517.")

    leave_for(tab, "/")
    tab.click("Resume your dive")
    tab.click("Start the contest")
    wait_for_results(tab)
    expect(tab.text("#outcome"), "You needed first place and 15,000. The dive is over.")
    go_back(tab)
    expect(tab.text("#target, #sum"), "This is practice. Finish first with at least 15,000 to go deeper.")
    tab.click("Start the contest")
    expect_only_practice(tab)

    # Nor does Back undo leaving during the contest.
    tab.run("""localStorage.dive = '{"seed":42,"totals":[42517]}'""")
    tab.visit("/?sea=42&depth=2")
    tab.click("Start the contest")
    expect(tab.text("#depth span"), "Target: win with 15,000")
    leave_for(tab, "/")
    go_back(tab)
    expect_only_practice(tab)
