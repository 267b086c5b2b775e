// A dive outlasts the page. tries.tests has what uses up its try.
import test_tabs { css, wait }
import ./playing {
  after_pass, click_and_settle, dive_deeper, dive_log, do_nothing, expect_midnight_of_sea_42,
  finish_contest, gulp, my_total, number, offer, offer_of_sea_42, open_sea, play_clean,
  remember_dive, says_practice, start_contest, text_of, wait_for_results,
}
import ./rules/depth { Depth }

with test_tabs

test "a remembered dive that can't be read leaves the deep as practice" {
  set_time_limit(600s)
  tab = after_pass()
  expect tab.stored(:local, "dive") is not none
  for nonsense in [`{"seed":42,"totals":[]}`, `{"seed":42,"totals":[3]}`, "[42]", "", "kelp"] {
    tab.store(:local, "dive", nonsense)
    tab.visit("/?sea=42&depth=2")
    expect says_practice(tab) and text_of(tab, "aside button") == "Start the contest"
  }

  do_nothing(tab)
  expect dive_log(tab)
    == "You needed first place and 15,000. That was practice. | Best dive | 42,517"
}

test "a dive is remembered from the bell, while the last gulp is still being swallowed" {
  set_time_limit(240s)
  tab = start_contest(address: "/?sea=42")
  tab.click(css("#tune-shrimp"))
  wait(7s)
  gulp(tab, 1100ms)
  wait(50s)
  tab.key_down("space")
  wait(1s)
  expect tab.stored(:local, "dive") is none
  wait(1s)

  // The bell's gulp is still being swallowed.
  total = my_total(tab)
  expect text_of(tab, "#gulp") == "Swallowing…"
  tab.key_up("space")
  tab.visit("/?sea=42&depth=2")
  expect text_of(tab, "#sum") == "Your sum so far is {total}."
}

test "a reload at the results offers the dive, and the keys resume it without starting it" {
  set_time_limit(600s)
  tab = after_pass()
  tab.reload()
  expect tab.address() == "/?sea=42" and text_of(tab, "#depth b") == "The Twilight"
  expect tab.is_focused("Start the contest") and offer(tab) == offer_of_sea_42
  expect tab.count(css("#sum")) == 0

  tab.press("tab")
  expect tab.is_focused("Resume your dive")
  tab.key_down("enter")
  wait(1s)
  tab.key_repeat("enter")
  tab.key_up("enter")
  expect_midnight_of_sea_42(tab)
}

test "a dive that's resumed at each depth completes, with all three totals, and is forgotten" {
  set_time_limit(600s)
  tab = after_pass()
  dive_deeper(tab)
  tab.reload()
  tab.click("Start the contest")
  play_clean(tab, 42, :midnight, 7s)
  midnight = my_total(tab)
  so_far = (42_517 + number(midnight)).with_commas()

  tab.visit("/")
  wait(500ms)
  expect offer(tab) == "Sea 42 · The Abyss · Sum {so_far}"
  tab.click("Resume your dive")
  wait(2s)
  expect tab.address() == "/?sea=42&depth=3" and offer(tab) == ""
  expect text_of(tab, "[role=timer], h1, #sum") == "60 | The Abyss | Your sum so far is {so_far}."

  tab.click("Start the contest")
  play_clean(tab, 42, :abyss, 5s)
  sum = (number(so_far) + number(my_total(tab))).with_commas()
  expect text_of(tab, "#outcome") == "Dive complete! You passed all three depths."
  expect tab.texts(css("dialog dd")) == ["42,517", midnight, my_total(tab), sum, sum]
  expect tab.count(css(".celebration")) == 1
  tab.visit("/?sea=7")
  expect offer(tab) == "" and text_of(tab, "#best-dive") == "Your best dive is {sum}."
}

test "another dive's failure and a pass in practice leave the remembered dive and the best alone" {
  set_time_limit(600s)
  tab = after_pass()
  tab.visit("/?sea=7")
  do_nothing(tab)
  expect text_of(tab, "#outcome").ends_with("The dive is over.")

  tab.visit("/?sea=7&depth=2")
  expect says_practice(tab)
  tab.click("Start the contest")
  play_clean(tab, 7, :midnight, 7s)
  expect text_of(tab, "#outcome") == "You passed the Midnight, in practice."
  expect number(my_total(tab)) > 42_517
  tab.reload()
  expect says_practice(tab) and offer(tab) == offer_of_sea_42
  expect text_of(tab, "#best-dive") == "Your best dive is 42,517."
}

test "a pass in another sea replaces the remembered dive" {
  set_time_limit(600s)
  tab = after_pass()
  tab.visit("/?sea=7")
  click_and_settle(tab, "Start the contest")
  finish_contest(tab)
  total = my_total(tab)
  expect text_of(tab, "#outcome") == "You passed the Twilight."
  tab.visit("/?sea=42&depth=2")
  expect says_practice(tab) and offer(tab) == "Sea 7 · The Midnight · Sum {total}"
}

test "a resumed dive has the animals of its own sea and depth, whichever were on the page" {
  set_time_limit(120s)
  seed = each(42, Int.max_value())
  tab = start_contest(address: "/?sea={seed}&depth=3")
  expected = text_of(tab, ".kind")
  for address in ["/?sea={seed}&depth=2", "/?depth=3"] {
    remember_dive(tab, seed, [42_517, 30_000])
    tab.visit(address)
    wait(500ms)
    expect says_practice(tab) and offer(tab) == "Sea {seed} · The Abyss · Sum 72,517"
    tab.click("Resume your dive")
    tab.click("Start the contest")
    wait(500ms)
    expect text_of(tab, ".kind") == expected and tab.address() == "/?sea={seed}&depth=3"
  }
}

test "a dive that ends doesn't forget one that another tab passed meanwhile" {
  set_time_limit(600s)
  tab = open_sea()
  remember_dive(tab, 42, [42_517])
  tab.click("Resume your dive")
  other = start_contest(address: "/?sea=7")
  tab.click("Start the contest")
  finish_contest(other)
  offered = "Sea 7 · The Midnight · Sum {my_total(other)}"
  other.reload()
  expect offer(other) == offered and tab.is_visible("Hold to gulp")

  wait_for_results(tab)
  expect text_of(tab, "dialog dd").starts_with("42,517 | 0 | 42,517 |")
  expect offer(other) == offered
}

test "a browser that can't keep a dive still goes deeper, and offers none to resume" {
  set_time_limit(300s)
  tab = open_sea(address: "/?sea=42")
  tab.set_storage_full(true)
  click_and_settle(tab, "Start the contest")
  finish_contest(tab)
  total = my_total(tab)
  dive_deeper(tab)
  expect text_of(tab, "#sum") == "Your sum so far is {total}." and offer(tab) == ""

  tab.click("Start the contest")
  play_clean(tab, 42, :midnight, 7s)
  tab.click("Same sea")
  play_clean(tab, 42, :midnight, 7s)
  dive_deeper(tab)
  expect says_practice(tab) and offer(tab) == ""
  tab.reload()
  expect says_practice(tab) and offer(tab) == ""
}

test "if storage fills up in the Midnight, the Abyss waits on the page, and the Midnight never does" {
  set_time_limit(600s)
  tab = after_pass()
  dive_deeper(tab)
  is_full_at_start = each(true, false)
  tab.set_storage_full(is_full_at_start)
  click_and_settle(tab, "Start the contest")
  tab.set_storage_full(true)
  play_clean(tab, 42, :midnight, 7s)
  so_far = (42_517 + number(my_total(tab))).with_commas()
  dive_deeper(tab)
  wait(500ms)
  expect text_of(tab, "h1, #sum") == "The Abyss | Your sum so far is {so_far}."

  tab.reload()
  expect says_practice(tab) and offer(tab) == ""
  tab.visit("/?sea=42&depth=2")
  expect says_practice(tab) and offer(tab) == ""
}

test "after any pass, every tab is offered that dive or none, whatever was remembered before" {
  set_time_limit(600s)
  (depth, older_sea, is_full) =
    (each(Depth.twilight, Depth.midnight), each(42, 7), each(true, false))
  tab = open_sea(address: "/?sea=42")
  if depth is :midnight {
    remember_dive(tab, 42, [42_517])
    tab.click("Resume your dive")
  }

  click_and_settle(tab, "Start the contest")
  remember_dive(tab, older_sea, [20_000, 20_000])
  tab.set_storage_full(is_full)
  if depth is :twilight { finish_contest(tab) } else { play_clean(tab, 42, depth, 7s) }

  sum = tab.texts(css("dialog dd"))[depth.number]
  passed = "Sea 42 · {Depth.all[depth.number].label} · Sum {sum}"
  expect offer(open_sea()) == if is_full { "" } else { passed }
}
