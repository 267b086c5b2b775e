// The depths and the dive, as the page shows them.
import test_tabs { BrowserTab, css, open_blank_tab, wait }
import ./playing {
  click_and_settle, dive_deeper, dive_log, finish_contest, gulp_in_sea_42, gulps_left, my_total,
  number, open_sea, play_clean, start_contest, text_of, wait_for_results,
}
import ./rules/depth { Depth }
import ./rules/filter { Trait }
import ./rules/mimicry { Mimicry, foods }
import ./rules/shoals

with test_tabs

test "in the deep, a species' button or key lights all of it, and a food's lights its mimic too" {
  set_time_limit(120s)
  depth = each(Depth.midnight, Depth.abyss)
  tab = start_contest(address: "/?sea=42&depth={depth.number}")
  animals = shoals.stock(42, 100_000, depth: depth)
  shrimp = animals.count(((traits, _)) => traits.species is :shrimp).with_commas()
  fireworms = animals.count(((traits, _)) => traits.species is :fireworm).with_commas()

  tab.click(css("#tune-shrimp"))
  wait(250ms)
  expect text_of(tab, "#tune-shrimp, #tune-fireworm") == "Shrimp {shrimp} | Fireworms {fireworms}"
  for by_key in [false, true] {
    tab.click("Light all")
    if by_key { tab.press("7") } else { tab.click(css("#tune-fireworm")) }
    wait(250ms)
    expect text_of(tab, ".kind[aria-pressed=true]") == "Fireworms {fireworms}"
  }
}

const clean_filters = css("[aria-label='Clean filters'] button")

test "the frozen sea offers each food's clean filter in the deep, and nothing does before the bell" {
  set_time_limit(240s)
  depth = each(Depth.all)
  tab = open_sea(address: "/?sea=7&depth={depth.number}")
  expect tab.count(clean_filters) == 0
  tab.click("Start the contest")
  wait(59s)
  expect tab.count(clean_filters) == 0
  wait_for_results(tab)
  tab.click("Explore the frozen sea")
  expect tab.count(clean_filters) == if depth is :twilight { 0 } else { 4 }

  mimicry = Mimicry.of(7, depth) else return
  for food in foods {
    tab.press_in("Clean filter for {food.label}", "enter")
    wait(250ms)
    spans = Trait.all.map(kind => mimicry.clean_filter(food).span(kind))
    expect tab.texts(css(".trait output")) == spans.map(span => "{span.low}–{span.high}")
    expect text_of(tab, "#reading").ends_with("100% food")
  }
}

fn offers_deeper(tab: BrowserTab) -> Bool { tab.count(css("button", text: "Dive deeper")) > 0 }

test "a win goes deeper, a failure ends the dive, and Same sea is then only practice" {
  set_time_limit(600s)
  tab = open_blank_tab()
  gulp_in_sea_42(tab)
  wait_for_results(tab)
  expect text_of(tab, "dialog h2") == "You win!" and offers_deeper(tab)
  expect dive_log(tab)
    == "You passed the Twilight. | The Twilight | 42,517 | Sum | 42,517 | Best dive | 42,517"

  tab.set_frame_rate(4)
  click_and_settle(tab, "Explore the frozen sea")
  tab.click(css("#tune-jelly"))
  tab.click("Dive deeper")
  wait(3s)
  expect tab.address() == "/?sea=42&depth=2" and text_of(tab, "h1") == "The Midnight"
  expect text_of(tab, "#target") == "Finish first with at least 15,000 to dive deeper."
  expect text_of(tab, "[role=timer]") == "60" and gulps_left(tab) == "3 gulps left"
  expect text_of(tab, ".score strong") == "0 | 0 | 0 | 0"

  tab.click("Start the contest")
  wait(250ms)
  expect text_of(tab, "#reading").starts_with("100,000 lit")
  expect text_of(tab, "#depth p > *") == "The Midnight | Target: win with 15,000"
  wait_for_results(tab)
  expect text_of(tab, "#outcome") == "You needed first place and 15,000. The dive is over."
  expect text_of(tab, "dialog dt") == "The Twilight | The Midnight | Sum | Best dive"
  expect text_of(tab, "dialog dd") == "42,517 | 0 | 42,517 | 42,517" and not offers_deeper(tab)

  tab.click("Same sea")
  expect text_of(tab, "#depth p > *") == "The Midnight | Practice · Target: win with 15,000"
  play_clean(tab, 42, :midnight, 7s)
  expect number(my_total(tab)) > 42_517
  expect dive_log(tab) == "You passed the Midnight, in practice. | Best dive | 42,517"
  expect text_of(tab, "#record").ends_with("in any sea is {my_total(tab)}.")

  dive_deeper(tab)
  expect text_of(tab, "#depth p > *") == "The Abyss | Practice · Target: win with 15,000"
  tab.reload()
  expect text_of(tab, "h1") == "The Abyss"
  expect text_of(tab, "#best-dive") == "Your best dive is 42,517."
}

test "passing every depth completes the dive, with a celebration" {
  set_time_limit(600s)
  tab = start_contest(address: "/?sea=42")
  finish_contest(tab)
  var totals: List<Text> = [my_total(tab)]
  for (depth, look) in [(Depth.midnight, 7s), (Depth.abyss, 5s)] {
    expect tab.count(css(".celebration")) == 0
    dive_deeper(tab)
    tab.click("Start the contest")
    play_clean(tab, 42, depth, look)
    totals.push(my_total(tab))
  }

  sum = totals.sum(total => number(total)).with_commas()
  expect text_of(tab, "#outcome") == "Dive complete! You passed all three depths."
  expect text_of(tab, "dialog dt") == "The Twilight | The Midnight | The Abyss | Sum | Best dive"
  expect tab.texts(css("dialog dd")) == totals + [sum, sum]
  expect tab.count(css(".celebration")) == 1 and not offers_deeper(tab)
}

test "first place with no points doesn't go deeper, and Same sea begins another dive" {
  set_time_limit(240s)
  tab = start_contest()
  tab.click(css("#tune-jelly"))
  wait_for_results(tab)
  expect text_of(tab, "dialog h2") == "You win!" and not offers_deeper(tab)
  expect dive_log(tab)
    == "You needed 15,000. The dive is over. | The Twilight | 0 | Sum | 0 | Best dive | 0"

  click_and_settle(tab, "Same sea")
  finish_contest(tab)
  expect text_of(tab, "dialog dd") == List.filled(3, my_total(tab)).join(" | ")
  expect offers_deeper(tab)
}

test "passing the Abyss by its address completes no dive, and New sea begins one" {
  set_time_limit(240s)
  tab = start_contest(address: "/?sea=42&depth=3")
  play_clean(tab, 42, :abyss, 5s)
  expect dive_log(tab) == "You passed the Abyss, in practice." and not offers_deeper(tab)
  expect tab.count(css(".celebration")) == 0

  tab.click("New sea")
  expect text_of(tab, "#depth p > *") == "The Twilight | Target: win with 15,000"
  expect not tab.address().contains("depth")
}
