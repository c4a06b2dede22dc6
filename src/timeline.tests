import ./samples { july_at, two_fields }

// The table begins on July 5.
test "looking ahead stops at the first day, and the hour that's under way doesn't" {
  (now, under_way, thirst_from, shifts_from, day) = each(
    (july_at(4, 22, 30), -2, 0, 0, 0),
    (july_at(5, 0), 0, 0, 0, 0),
    (july_at(6, 8), 32, 32, 32, 1),
    (july_at(6, 23, 1), 47, 47, 48, 1),
  )
  ahead = Lookahead(two_fields(), now)
  expect hour_under_way(two_fields(), now) == under_way
  expect ahead == Lookahead { thirst_from, shifts_from } and ahead.day() == day
}
