// The depths and the dive, as the page shows them.
import test_tabs { css, wait }
import ./playing { open_sea, start_contest, text_of }
import ./rules/depth { Depth }
import ./rules/shoals

with test_tabs

test "the address names the depth, and a deep one is practice" {
  set_time_limit(120s)
  (number, name, aim) = each(("2", "The Midnight", "go deeper"), ("3", "The Abyss", "pass"))
  tab = open_sea(address: "/?sea=42&depth={number}")
  expect text_of(tab, "h1") == name
  expect text_of(tab, "#target") == "This is practice. Finish first with at least 15,000 to {aim}."
  tab.click("Start the contest")
  expect text_of(tab, "#depth > *") == "{name} | Practice · Target: win with 15,000"
  expect tab.address() == "/?sea=42&depth={number}"
}

test "any other depth, or none, is the Twilight" {
  set_time_limit(120s)
  tab = open_sea(address: "/?sea=42" + each("", "&depth=0", "&depth=4", "&depth=deep"))
  expect text_of(tab, "#target") == "Finish first with at least 15,000 to dive deeper."
  tab.click("Start the contest")
  expect text_of(tab, "#depth > *") == "The Twilight | Target: win with 15,000"
  expect tab.address() == "/?sea=42"
}

test "in the deep, a species' button or key lights all of it, and a food's lights its mimic too" {
  set_time_limit(120s)
  depth = each(Depth.midnight, Depth.abyss)
  tab = start_contest(address: "/?sea=42&depth={depth.number}")
  animals = shoals.stock(42, 100_000, depth: depth)
  shrimp = animals.count(((traits, _)) => traits.species is :shrimp).with_commas()
  fireworms = animals.count(((traits, _)) => traits.species is :fireworm).with_commas()

  tab.click(css("#tune-shrimp"))
  wait(250ms)
  expect text_of(tab, "#tune-shrimp, #tune-fireworm") == "Shrimp {shrimp} | Fireworms {fireworms}"
  for by_key in [false, true] {
    tab.click("Light all")
    if by_key { tab.press("7") } else { tab.click(css("#tune-fireworm")) }
    wait(250ms)
    expect text_of(tab, ".kind[aria-pressed=true]") == "Fireworms {fireworms}"
  }
}
