import ./farm { Bearing, Breakdown, EndOfHour }
import ./plain
import ./samples { SomeCorrections, SomeFarm, july, two_fields }

// North turns 3 degrees an hour from 0° on July 5 to 10, but for a rest from noon on the 7th.
fn north_with(breakdowns: [(Int, Bearing, EndOfHour)]) -> Farm {
  var plan = two_fields()
  for day in 5..=10 { plan.fields[0].shifts[july(day)] = Shift { speed: 72 } }
  plan.fields[0].shifts[july(7)] = Shift { speed: 72, to: 12 }
  for (day, bearing, hour) in breakdowns {
    plan.fields[0].breakdowns[july(day)] = Breakdown { bearing, hour }
  }

  plan
}

// The day of July, the hour and the minute at which North stopped for the last of its breakdowns.
fn last_stop(breakdowns: [(Int, Bearing, EndOfHour)]) -> (Int, Int, Int)? {
  plan = north_with(breakdowns)
  route = Route(plan, plan.fields[0])
  (day, _, hour) = breakdowns[breakdowns.size - 1]
  fixed = (day - 5) * 24 + hour
  if not route.is_fix(fixed) { return none }
  minute = route.stopped_at(plan, plan.fields[0], fixed)
  (5 + minute / 1440, minute / 60 % 24, minute % 60)
}

test "an arm stops when it last reached the bearing" {
  expect last_stop([(10, 10, 15)]) == (5, 3, 20) and last_stop([(10, 10, 16)]) == (10, 15, 20)
}

test "an arm that rested at the bearing stopped when it got there" {
  expect last_stop([(each(7, 8, 9), 180, 20)]) == (7, 12, 0)
}

test "a bearing that's reached just as the arm is fixed counts, and the next one doesn't" {
  expect last_stop([(5, 18, 6)]) == (5, 6, 0) and last_stop([(5, 19, 6)]) is none
}

test "an arm may never have left its first bearing, or that of its last breakdown" {
  expect last_stop([(6, 0, 6)]) == (5, 0, 0)
  expect last_stop([(5, 9, 6), (6, 9, 6)]) == (5, 6, 0)
}

test "looking back ends at the last breakdown that counts" {
  expect last_stop([(6, 30, 6), (7, 20, 6)]) is none
  expect last_stop([(6, 300, 6), (7, 20, 6)]) == (5, 6, 40)
  expect last_stop([(4, 30, 24), (7, 20, 6)]) == (5, 6, 40)
}

test "the order in which breakdowns were typed makes no difference" {
  expect last_stop([(7, 40, 6), (6, 30, 6)]) == (5, 10, 0)
  expect last_stop([(6, 30, 6), (7, 40, 6)]) == (6, 9, 20)
}

test "breakdowns count, stop and cut shifts short as in the plain model" (
  drawn: SomeFarm,
  seen: SomeCorrections,
) {
  plan = seen.of(drawn.farm())
  for field in plan.fields {
    (route, model) = (Route(plan, field), plain.follow(plan, field, 11))
    expect route.overshoots.keys().map(fixed => (fixed, route.stopped_at(plan, field, fixed)))
      == plain.stoppages(plan, field).map(stop => (stop.fixed, stop.minute))
    for day in 0..11 {
      expect route.cuts_short(field.shifts.get(july(5 + day)), day) == model.lost_time_on(day)
    }
  }
}
