// How numbers are written, on the canvas and in the panels.

pub fn points(amount: Int) -> Text {
  if amount < 0 { "−{(-amount).with_commas()}" } else { amount.with_commas() }
}

pub fn change(amount: Int) -> Text {
  if amount > 0 { "+{points(amount)}" } else { points(amount) }
}

pub fn count(amount: Int, one: Str, many: Str) -> Text {
  "{amount.with_commas()} {if amount == 1 { one } else { many }}"
}

expect [-1200, 0, 1200].map(change) == ["−1,200", "0", "+1,200"]
