import test_tabs { css, wait }
import ./playing { click_and_settle, gulp, number, open_sea, start_contest, text_of }
import ./rules/contest { Contest }
import ./rules/eel { Orders }
import ./rules/filter { Filter }
import ./rules/sea { Sea }
import ./rules/shoals
import ./rules/vector { Vector }

with test_tabs

test "a long search is noticed, and then a rival steals the crowd" {
  set_time_limit(120s)
  tab = start_contest()
  expect text_of(tab, "#remark").starts_with("Pick a food")
  tab.click(css("#tune-shrimp"))
  wait(1s)
  expect text_of(tab, "#remark").starts_with("Whatever is lit swims to you.")
  wait(4s)
  expect text_of(tab, "#remark").starts_with("Rivals have noticed the stream.")
  wait(3s)
  expect text_of(tab, "#remark") == "Snap is charging at the crowd!"
  wait(6s)
  snaps_score = tab.texts(css(".score strong"))[1].replace(",", "").to_int() else 0
  expect snaps_score > 20_000
}

test "the remark counts the rivals that are charging, and then gives what one gulped" {
  set_time_limit(120s)
  tab = open_sea(address: "/?sea=42")
  wait(500ms)
  click_and_settle(tab, "Start the contest")
  tab.press("3")
  wait(8s)
  expect text_of(tab, "#remark") == "Snap is charging at the crowd!"
  wait(2s)
  expect text_of(tab, "#remark") == "2 rivals are charging at the crowd!"
  wait(6s)
  morags_total = number(tab.texts(css(".score strong"))[2])
  expect tab.count(css(".score:nth-child(3) .spent")) == 1
  expect text_of(tab, "#remark") == "Morag gulped {words.change(morags_total)}."
}

test "a gulp's figures match a count of the animals that were inside the outline" {
  set_time_limit(120s)
  tab = start_contest()
  tab.click(css("#tune-shrimp"))
  gulp(tab, 1s)

  // The same sea is played up to the moment of release. A second's hold makes a radius of 103.
  var replay = Contest(Sea(shoals.stock(1, 100_000)))
  for _ in 0..2 { replay.advance(Orders {}, Filter {}, 250) }
  replay.start()
  for _ in 0..2 { replay.advance(Orders {}, Filter {}, 250) }
  for _ in 0..4 { replay.advance(Orders {}, Filter.around(:shrimp), 250) }

  inside = replay.sea.animals
    .filter(animal => animal.motion.position.distance_to(Vector(0.0, 40.0)) <= 103.0)
    .map(animal => animal.traits)
  score = inside.sum(traits => traits.food() - traits.junk()) - 2652
  hidden = inside.count(traits => not Filter.around(:shrimp).shows(traits))

  expect text_of(tab, "#remark")
    == "{words.change(score)}! You swallowed {inside.size.with_commas()} animals, and your filter hid {hidden.with_commas()} of them."
  expect text_of(tab, ".score strong") == "{words.points(score)} | 0 | 0 | 0"
  expect [1, 2, 3, 4].map(row => tab.count(css(".score:nth-child({row}) .spent"))) == [1, 0, 0, 0]
  tab.click("Light all")
  wait(250ms)
  expect text_of(tab, "#reading").starts_with("{(100_000 - inside.size).with_commas()} lit")
  expect text_of(tab, "#remark").ends_with("hid {hidden.with_commas()} of them.")
}

test "a lamp that's tuned to junk is called bait" {
  tab = start_contest()
  tab.click(css("#tune-jelly"))
  wait(250ms)
  expect text_of(tab, "#remark").starts_with("That's mostly junk.")
}

test "an eel with no gulps left isn't told to gulp" {
  var contest = Contest(Sea([]))
  contest.start()
  for tenth in 0..145 {
    contest.advance(Orders { grip: if tenth % 50 < 5 { :held } else { :released } }, Filter {}, 100)
  }

  expect remark_on(Scene.of(contest), Census {}, 0).text.starts_with("You're full.")
}
