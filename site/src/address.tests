import test_tabs
import ./playing { open_sea, start_contest, text_of }

with test_tabs

test "the address names the depth, and a deep one is practice" {
  set_time_limit(120s)
  (number, name, aim) = each(("2", "The Midnight", "go deeper"), ("3", "The Abyss", "pass"))
  tab = open_sea(address: "/?sea=42&depth={number}")
  expect text_of(tab, "h1") == name
  expect text_of(tab, "#target") == "This is practice. Finish first with at least 15,000 to {aim}."
  tab.click("Start the contest")
  expect text_of(tab, "#depth p > *") == "{name} | Practice · Target: win with 15,000"
  expect tab.address() == "/?sea=42&depth={number}"
}

test "any other depth, or none, is the Twilight" {
  set_time_limit(120s)
  tab = open_sea(address: "/?sea=42" + each("", "&depth=0", "&depth=4", "&depth=deep"))
  expect text_of(tab, "#target") == "Finish first with at least 15,000 to dive deeper."
  tab.click("Start the contest")
  expect text_of(tab, "#depth p > *") == "The Twilight | Target: win with 15,000"
  expect tab.address() == "/?sea=42"
}

test "a sea's number can be negative, and stays in the address" {
  set_time_limit(120s)
  tab = start_contest(address: "/?sea=-7&depth=2")
  expect text_of(tab, "#depth p > *") == "The Midnight | Practice · Target: win with 15,000"
  expect text_of(tab, "#tune-shrimp") == "Shrimp 8,051" and tab.address() == "/?sea=-7&depth=2"
}

test "a sea that isn't a number gives way to one that is, at the same depth" {
  set_time_limit(120s)
  tab = start_contest(address: "/?sea=kelp&depth=3")
  expect text_of(tab, "#depth p > *") == "The Abyss | Practice · Target: win with 15,000"
  expect tab.address().strip_prefix("/?sea=")?.strip_suffix("&depth=3")?.to_int() is not none
}
