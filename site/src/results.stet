// What the results say.
import fields
import ./rules/contestant { Contestant }
import ./rules/dive { Dive, Finish, target }
import ./rules/sea { Gulp }
import ./rules/standings
import ./words

pub data Row { place: Int, eel: Text, food: Int, junk: Int, water: Int, total: Int }
pub Row is fields.Fields

pub fn rows_of(gulps: [Gulp]) -> List<Row> {
  Contestant.all.map(who => row_of(gulps, who)).sorted_by(row => row.place)
}

fn row_of(gulps: [Gulp], who: Contestant) -> Row {
  claim result.total == standings.earned(gulps, who)
  claim result.food + result.junk + result.water == result.total

  hauls = gulps.filter(gulp => gulp.eater == who).map(gulp => gulp.haul)
  Row {
    place: standings.place_of(gulps, who),
    eel: who.label,
    food: hauls.sum(haul => haul.food),
    junk: -hauls.sum(haul => haul.junk),
    water: -hauls.sum(haul => haul.water),
    total: standings.total_of(gulps, who),
  }
}

pub fn verdict(gulps: [Gulp]) -> Text {
  match standings.winners(gulps) {
    [:you] => "You win!"
    [rival] => "{rival.label} wins"
    several => "{several.map(who => who.label).join(" and ")} tie"
  }
}

// What the contest that has just ended means for the dive.
pub fn outcome(dive: Dive) -> Text {
  finish = dive.finish() else panic("the results come after the bell")
  place = finish.depth.label.replace("The", "the")
  match (finish.is_pass(), dive.is_practice()) {
    (true, false) if dive.is_complete() => "Dive complete! You passed all three depths."
    (true, false) => "You passed {place}."
    (true, true) => "You passed {place}, in practice."
    (false, false) => "You needed {lacked_in(finish)}. The dive is over."
    (false, true) => "You needed {lacked_in(finish)}. That was practice."
  }
}

fn lacked_in(finish: Finish) -> Text {
  if finish.is_first { return words.points(target) }
  if finish.total >= target { "first place" } else { "first place and {words.points(target)}" }
}

// Compares the ghost's mouthful with the best that the page's own search found.
pub fn hunt_report(tried: Int, best: Int) -> Text {
  if tried > best {
    return "Sharp eyes! That beats the best that we found, {words.change(best)}."
  }

  if best <= 0 { return "We found nothing left that's worth a gulp." }
  if tried == best { return "That's the one: the best that we found." }

  challenge = "There's {words.change(best)} still out there."
  if tried <= 0 {
    "{challenge} Tap the frozen sea to hunt for it."
  } else {
    "{challenge} This is {tried * 100 / best}% of it. Tap the sea to try again."
  }
}
