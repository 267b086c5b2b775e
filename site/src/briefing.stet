// What the player is told before a contest.
import ./rules/depth { Depth }
import ./rules/dive { Dive, target }
import ./rules/remembered_dive { RememberedDive }
import ./words

pub table news_at(depth: Depth) -> Str {
  :twilight => "100,000 glowing animals. You're a gulper eel, with three gulps and one minute to outfeed your rivals."
  :midnight => "Junk mimics food here. Pick a food, find the histogram whose junk is all at one end, and slide that end off."
  :abyss    => "The mimics have new tells, and your rivals charge after half as long a look. Be quick, or bait them with junk."
}

pub fn goal_of(dive: Dive) -> Text {
  terms = "Finish first with at least {words.points(target)}"
  match (dive.is_practice(), dive.depth) {
    (false, :abyss) => "{terms} to complete the dive."
    (false, _) => "{terms} to dive deeper."
    (true, :abyss) => "This is practice. {terms} to pass."
    (true, _) => "This is practice. {terms} to go deeper."
  }
}

pub fn summary_of(remembered: RememberedDive) -> Text {
  "Sea {remembered.seed} · {remembered.next_depth().label} · Sum {words.points(remembered.sum())}"
}
