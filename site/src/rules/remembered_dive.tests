test "a remembered dive reads back, whatever its sea" {
  remembered = RememberedDive {
    seed: each(42, 0, -7, Int.max_value()),
    totals: [15_000, 42_517],
    id: "a",
  }

  expect json.try_decode<RememberedDive>(json.encode(remembered)) == remembered
  expect remembered.next_depth() == :abyss and remembered.sum() == 57_517
}

test "totals that no dive could have left can't be read" {
  expect json.try_decode<RememberedDive>(`{"seed":42,"totals":[42517]}`)?.next_depth() == :midnight
  totals = each("", "14999", "42517,0", "42517.5", "42517,42517,42517", "{Int.max_value()},42517")
  expect json.try_decode<RememberedDive>("\{\"seed\":42,\"totals\":[{totals}]}") is none
}
