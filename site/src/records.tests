import test_tabs { wait }
import ./playing {
  dive_log, finish_contest, my_total, open_sea, start_contest, text_of, wait_for_results,
}

with test_tabs

test "a worse total leaves the best one alone, and a new sea is another sea" {
  set_time_limit(240s)
  tab = start_contest()
  tab.store(:local, "best-total", "999000")
  finish_contest(tab)
  expect text_of(tab, "#record").ends_with("is 999,000.")

  tab.click("New sea")
  wait(500ms)
  expect text_of(tab, "#reading").starts_with("100,000 lit")
  expect text_of(tab, "#tune-shrimp") != "Shrimp 8,057" and tab.address() != "/?sea=1"
}

test "records that can't be read count as none" {
  set_time_limit(240s)
  tab = open_sea()
  for key in ["best-total", "best-dive"] { tab.store(:local, key, "kelp") }
  tab.visit("/?sea=42")
  expect tab.is_visible("Start the contest") and text_of(tab, "#best-dive") == ""
  tab.click("Start the contest")
  wait_for_results(tab)
  expect dive_log(tab).ends_with("| Best dive | 0")
  expect text_of(tab, "#record") == "That was sea 42. Your best total in any sea is 0."
}

test "a sum counts from the bell, and doesn't undo a better one that another tab has just saved" {
  set_time_limit(240s)
  (others, is_better) = each((-99_000, false), (99_000, true))
  tab = start_contest()
  wait(59s)
  tab.key_down("space")
  tab.store(:local, "best-dive", "{others}", is_heard: false)
  wait(1500ms)

  // The bell's gulp is still being swallowed.
  total = my_total(tab)
  expect total != "0" and text_of(tab, "#gulp") == "Swallowing…"
  tab.reload()
  expect text_of(tab, "#best-dive")
    == "Your best dive is {if is_better { "99,000" } else { total }}."
}
