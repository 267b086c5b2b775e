// A dive has one try at each depth. test/going_back.py has the pages that Back brings back.
import random
import test_tabs { BrowserTab, wait }
import ./playing {
  after_pass, click_and_settle, dive_deeper, dive_log, do_nothing, expect_midnight_of_sea_42, gulp,
  gulps_left, my_total, number, offer, offer_of_sea_42, open_sea, play_clean, remember_dive,
  says_practice, start_contest, text_of, wait_for_results,
}
import ./rules/depth { Depth }

with test_tabs

fn expect_nothing_to_resume(tab: BrowserTab) {
  tab.visit("/?sea=7")
  expect offer(tab) == "" and text_of(tab, "#best-dive") == "Your best dive is 42,517."
}

test "a reload between the start and the bell ends the dive" {
  set_time_limit(600s)
  tab = after_pass()
  dive_deeper(tab)
  click_and_settle(tab, "Start the contest")
  for _ in 0..3 {
    gulp(tab, 250ms)
    wait(4s)
  }

  expect gulps_left(tab) == "0 gulps left"
  tab.reload()
  expect says_practice(tab) and offer(tab) == ""
  click_and_settle(tab, "Start the contest")
  play_clean(tab, 42, :midnight, 7s)
  expect dive_log(tab) == "You passed the Midnight, in practice. | Best dive | 42,517"
  expect_nothing_to_resume(tab)
}

test "so does a reload early in the contest of a dive that was resumed by its address" {
  set_time_limit(120s)
  tab = open_sea()
  remember_dive(tab, 42, [42_517])
  tab.visit("/?sea=42&depth=2")
  expect text_of(tab, "#sum") == "Your sum so far is 42,517."
  tab.click("Start the contest")
  wait(3s)
  tab.reload()
  expect text_of(tab, "[role=timer]") == "60" and says_practice(tab) and offer(tab) == ""
}

test "the Twilight has no warning, and leaving its contest leaves the remembered dive alone" {
  set_time_limit(120s)
  tab = open_sea()
  remember_dive(tab, 42, [42_517])
  tab.visit("/?sea=7")
  expect offer(tab) == offer_of_sea_42 and text_of(tab, "#warning") == ""
  tab.click("Start the contest")
  wait(10s)
  tab.reload()
  expect offer(tab) == offer_of_sea_42
}

test "reloading before the start, pausing and hiding the tab lose nothing" {
  set_time_limit(600s)
  tab = after_pass()
  dive_deeper(tab)
  for _ in 0..2 { tab.reload() }
  expect_midnight_of_sea_42(tab)
  click_and_settle(tab, "Start the contest")
  tab.press("p")
  tab.hide()
  wait(5m)
  tab.show()
  click_and_settle(tab, "Carry on")
  play_clean(tab, 42, :midnight, 7s)
  so_far = (42_517 + number(my_total(tab))).with_commas()
  dive_deeper(tab)
  tab.reload()
  expect text_of(tab, "h1, #sum") == "The Abyss | Your sum so far is {so_far}."
}

test "a reload after Dive deeper keeps the dive, until it's over" {
  set_time_limit(600s)
  tab = after_pass()
  dive_deeper(tab)
  expect_midnight_of_sea_42(tab)
  tab.reload()
  expect_midnight_of_sea_42(tab)

  do_nothing(tab)
  expect text_of(tab, "#outcome") == "You needed first place and 15,000. The dive is over."
  expect text_of(tab, "dialog dt") == "The Twilight | The Midnight | Sum | Best dive"
  expect text_of(tab, "dialog dd") == "42,517 | 0 | 42,517 | 42,517"
  tab.reload()
  expect says_practice(tab) and offer(tab) == ""
  tab.visit("/?sea=7")
  expect offer(tab) == ""
}

test "Same sea in the deep is practice, even where the remembered dive is waiting" {
  set_time_limit(300s)
  tab = start_contest(address: "/?sea=42&depth=2")
  remember_dive(tab, 42, [42_517])
  wait_for_results(tab)
  tab.click("Same sea")
  expect text_of(tab, "#depth p > *") == "The Midnight | Practice · Target: win with 15,000"
  wait_for_results(tab)
  tab.reload()
  expect_midnight_of_sea_42(tab)
}

fn play_midnight(tab: BrowserTab, passes: Bool) {
  if passes { play_clean(tab, 42, :midnight, 7s) } else { wait_for_results(tab) }
  expect text_of(tab, "#outcome").starts_with("You passed") == passes
}

test "the second tab to start the Midnight is practice, however either contest goes" {
  set_time_limit(900s)
  (first_passes, is_first_over, second_passes) =
    each((true, true, false), (false, true, true), (true, false, true), (false, false, false))
  first = open_sea()
  remember_dive(first, 42, [42_517])
  first.store(:local, "best-dive", "42517")
  first.visit("/?sea=42&depth=2")
  second = open_sea(address: "/?sea=42&depth=2")
  expect not says_practice(first) and not says_practice(second)

  click_and_settle(first, "Start the contest")
  expect says_practice(second) and offer(second) == "" and not says_practice(first)
  second.hide()
  if is_first_over { play_midnight(first, first_passes) }
  first.hide()
  second.show()
  click_and_settle(second, "Start the contest")
  expect says_practice(second)
  play_midnight(second, second_passes)
  expect text_of(second, "dialog dt") == "Best dive"
  second.close()
  first.show()
  if not is_first_over { play_midnight(first, first_passes) }

  if not first_passes { return expect_nothing_to_resume(first) }
  so_far = (42_517 + number(my_total(first))).with_commas()
  first.visit("/?sea=42&depth=3")
  expect text_of(first, "#sum, #best-dive")
    == "Your sum so far is {so_far}. | Your best dive is {so_far}."
}

test "a waiting dive is practice once another has replaced it, even with the same sea and total" {
  set_time_limit(600s)
  tab = after_pass()
  is_waiting = each(true, false)
  if is_waiting { dive_deeper(tab) }
  tab.hide()
  other = after_pass()
  tab.show()
  if not is_waiting { dive_deeper(tab) }
  wait(250ms)
  expect says_practice(tab) and offer(tab) == offer_of_sea_42

  click_and_settle(tab, "Start the contest")
  dive_deeper(other)
  expect says_practice(tab)
  expect_midnight_of_sea_42(other)
}

test "a tab that didn't hear that its try was used finds out at the start" {
  set_time_limit(120s)
  tab = open_sea()
  remember_dive(tab, 42, [42_517])
  tab.click("Resume your dive")
  later = each<Str?>(none, `{"seed":42,"totals":[42517,30000]}`)
  tab.store(:local, "dive", later, is_heard: false)
  tab.click("Start the contest")
  expect says_practice(tab) and tab.stored(:local, "dive") == later
}

type Move = open(Depth) | reload | resume | start | pass | replace

const moves: List<Move> = [
  :open(:midnight), :open(:abyss), :reload, :resume, :resume, :start, :start, :pass, :replace,
]

// A plain model of the browser. A ticket is good for one contest, until another takes its place.
type Ticket { turn: Int, depth: Depth, sum: Int }
type Seat { tab: BrowserTab, ticket: Ticket? = none, is_started: Bool = false }

fn freshly_loaded(tab: BrowserTab, good: Ticket?) -> Seat {
  is_there = good is some(ticket) and tab.address() == "/?sea=42&depth={ticket.depth.number}"
  Seat { tab, ticket: if is_there { good } else { none } }
}

fn make_move(move: Move, turn: Int, edit seat: Seat, edit good: Ticket?) {
  tab = seat.tab
  match move {
    :open(depth) => {
      tab.visit("/?sea=42&depth={depth.number}")
      seat = freshly_loaded(tab, good)
    }
    :reload => {
      tab.reload()
      seat = freshly_loaded(tab, good)
    }
    :resume => if not seat.is_started and good is not none and seat.ticket != good {
      tab.click("Resume your dive")
      seat.ticket = good
    }
    :start | :pass => if not seat.is_started {
      used = if seat.ticket == good { good.take() } else { none }
      click_and_settle(tab, "Start the contest")
      expect (turn, says_practice(tab)) == (turn, used is none)
      seat = Seat { tab, is_started: true }
      if move is :pass and used is some(ticket) and ticket.depth is :midnight {
        play_midnight(tab, true)
        good = Ticket { turn, depth: :abyss, sum: ticket.sum + number(my_total(tab)) }
        dive_deeper(tab)
        seat = Seat { tab, ticket: good }
      }
    }
    :replace => {
      remember_dive(tab, 42, [20_000 + turn])
      good = Ticket { turn, depth: :midnight, sum: 20_000 + turn }
    }
  }
}

test "whatever two tabs do, only the first contest at the remembered dive's depth is part of it" {
  set_time_limit(900s)
  var rng = random.new(each(1..=4)), good: Ticket? = none
  var seats = List.filled_by(2, _ => Seat { tab: open_sea(address: "/?sea=42&depth=2") })
  for turn in 0..40 {
    is_due = good is none and turn % 3 == 0
    move: Move = if is_due { :replace } else { moves[rng.below(moves.size)] }
    mover = rng.below(2)
    seats[1 - mover].tab.hide()
    seats[mover].tab.show()
    make_move(move, turn, edit seats[mover], edit good)
    wait(500ms)

    for seat in seats.filter(seat => not seat.is_started) {
      wanted = match good {
        none => ""
        some(ticket) if seat.ticket == good => "Your sum so far is {ticket.sum.with_commas()}."
        some(ticket) => "Sea 42 · {ticket.depth.label} · Sum {ticket.sum.with_commas()}"
      }

      expect (turn, text_of(seat.tab, "#sum, #remembered")) == (turn, wanted)
      expect (turn, says_practice(seat.tab)) == (turn, good is none or seat.ticket != good)
    }
  }
}
