// One line that says what's happening, or what to try next.
import ./rules/census { Census }
import ./rules/contest { Entrant }
import ./scene { Scene }
import ./words

pub data Remark { text: Text, is_alarm: Bool = false }

// `hidden` is how many animals in the player's latest gulp the filter was hiding.
pub fn remark_on(now: Scene, counts: Census, hidden: Int) -> Remark {
  if now.players_meal() is some(gulp) {
    (score, count) = (words.change(gulp.haul.score()), gulp.haul.animal_count())
    swallowed = "{score}! You swallowed {words.count(count, "animal", "animals")}"
    return Remark { text: "{swallowed}, and your filter hid {hidden.with_commas()} of them." }
  }

  // A rival may be following a stream that the player has left behind, so this doesn't say whose it
  // is.
  chargers = now.chargers()
  if chargers.first() is some(first) {
    who = if chargers.size == 1 { "{first.label} is" } else { "{chargers.size} rivals are" }
    return Remark { text: "{who} charging at the crowd!", is_alarm: true }
  }

  Remark {
    text: now.entrants.filter_map(entrant => news_of(entrant, now)).first()
      else advice(now, counts),
  }
}

fn news_of(entrant: Entrant, now: Scene) -> Text? {
  match entrant.eel.jaw {
    :inflating(_) if entrant.who is :you => "Let go to snap. A bigger mouth takes in more seawater."
    :digesting(meal) =>
      "{entrant.who.label} gulped {words.change(now.gulps[meal.gulp].haul.score())}."
    else => none
  }
}

fn advice(now: Scene, counts: Census) -> Text {
  if now.gulps_left(:you) == 0 {
    "You're full. You could still lure junk, as bait for a hungry rival."
  } else if now.entrants.any(entrant => (entrant.rival?.suspicion else 0.0) > 0.5) {
    "Rivals have noticed the stream. Gulp soon, or swim off to lose them."
  } else if counts.shown() == counts.swimming {
    "Pick a food or narrow a slider. The fewer you light, the faster they come."
  } else if (counts.food_percent() else 100) < 40 {
    "That's mostly junk. Rivals can't tell, so it would make good bait."
  } else {
    "Whatever is lit swims to you. Lead it clear of the junk that you can't see."
  }
}
