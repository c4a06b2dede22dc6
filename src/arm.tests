expect wedge_name(0) == "0-10°" and wedge_name(35) == "350-360°"

test "an arm that crosses north passes over the last wedge and the first" {
  from = steps_per_turn - 30
  expect steps_over(35, from, 72) == 30 and steps_over(0, from, 72) == 42
  expect after_hour(from, 72) == 42
}

test "an arm that stops on a wedge's edge hasn't reached that wedge" {
  expect steps_over(1, 168, 72) == 0 and steps_over(0, 240, 72) == 0
}

test "72 degrees a day is exactly one turn in five days" (from: Position) {
  var position = from
  for _ in 0..5 * 24 { position = after_hour(position, 72) }
  expect position == from
}

test "every step is over exactly one wedge" (from: Position, travel: Travel) {
  var counts = [0; wedge_count]
  for step in 0..travel { counts[(from + step) % 8640 / 240] += 1 }
  for wedge in 0..wedge_count { expect steps_over(wedge, from, travel) == counts[wedge] }
}
