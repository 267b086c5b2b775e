import test_tabs { BrowserTab, TestColor, css, wait }
import ./playing { canvas, click_and_settle, open_sea, start_contest, text_of }
import ./rules/shoals
import ./rules/species { Species }

with test_tabs

test "the panel counts what the sliders let through" {
  set_time_limit(120s)
  tab = start_contest()
  expect text_of(tab, "#reading") == "100,000 lit · 47% food · 1% pull"
  tab.type("Least size", "40")
  tab.type("Most glow", "50")
  tab.type("Least richness", "55")
  wait(250ms)

  lit = shoals.stock(1, 100_000)
    .map(((traits, _)) => traits)
    .filter(traits => traits.size >= 40 and traits.glow <= 50 and traits.richness >= 55)
  food = lit.count(traits => traits.species.is_food) * 100 / lit.size
  pull = 1.0 + 99.0 * (1.0 - F64(lit.size) / 100_000.0).powi(3)
  expect text_of(tab, "#reading")
    == "{lit.size.with_commas()} lit · {food}% food · {pull.to_fixed(0)}% pull"
  expect text_of(tab, ".trait output") == "40–99 | 0–50 | 55–99"
  expect tab.texts(css(".kind small"))
    == Species.all.map(kind => lit.count(traits => traits.species == kind).with_commas())
  expect Trait.all.map(kind => tab.count(css("#trait-{kind.name} .outside"))) == [10, 12, 13]
}

test "a species' button sets the sliders, and a second press opens them again" {
  tab = start_contest()
  tab.click(css("#tune-shrimp"))
  wait(250ms)
  expect text_of(tab, ".trait output") == "42–70 | 10–48 | 50–90"
  expect text_of(tab, ".kind[aria-pressed=true]") == "Shrimp 8,057"
  tab.click(css("#tune-shrimp"))
  expect text_of(tab, ".trait output") == "0–99 | 0–99 | 0–99"
}

test "a filter that shows nothing says so" {
  tab = start_contest()
  tab.type("Least size", "99")
  tab.type("Most glow", "0")
  wait(250ms)
  expect text_of(tab, "#reading") == "Nothing is lit. Widen a slider."
  tab.click("Light all")
  wait(250ms)
  expect tab.has_text(css("#reading"), "100,000 lit")
}

test "each histogram has the heights of its own trait" {
  set_time_limit(120s)
  tab = start_contest()
  animals = shoals.stock(1, 100_000)
  for kind in Trait.all {
    var all = [0; 25], food = [0; 25]
    for (traits, _) in animals {
      all[kind.of(traits) / 4] += 1
      food[kind.of(traits) / 4] += Int(traits.species.is_food)
    }

    tallest = F64(all.max() else 0)
    for (part, count) in [("food", food[15]), ("junk", all[15] - food[15])] {
      height = tab.attribute(css("#trait-{kind.name} g:nth-of-type(16) .{part}"), "height")
      expect height?.to_float() == F64(count) / tallest
    }
  }
}

fn row_of_sea(tab: BrowserTab) -> List<TestColor> {
  wait(500ms)
  List.filled_by(40, step => tab.color_at(canvas, 270.0 + 10.0 * F64(step), 300.0))
}

test "a species' key does nothing before the start, and a slider's ends can meet but not cross" {
  set_time_limit(120s)
  tab = open_sea(address: "/?sea=42")
  untouched = row_of_sea(tab)
  tab.reload()
  wait(500ms)
  tab.press("3")
  expect row_of_sea(tab) == untouched

  click_and_settle(tab, "Start the contest")
  tab.type("Most size", "30")
  tab.press_in("Least size", "end")
  expect text_of(tab, ".trait output") == "30–30 | 0–99 | 0–99"
}
