// The steps behind the promises, most of which go through a day an hour at a time.
part of promises

proof fn arm_through_day(plan: Farm, field: Field, day: Size, hour: Int) {
  require 0 <= hour <= 24
  claim arm_at(plan, field, 24 * day + hour)
    == (arm_at(plan, field, 24 * day) + steps_turned(plan, field, day, hour)) % steps_per_turn

  if hour > 0 { arm_through_day(plan, field, day, hour - 1) }
}

proof fn one_more_hour(plan: Farm, field: Field, day: Size, hour: Int) {
  require 0 <= hour < 24
  claim steps_turned(plan, field, day, hour + 1)
    == steps_turned(plan, field, day, hour) + travel_in(plan, field, 24 * day + hour)
  claim 0 <= steps_turned(plan, field, day, hour)
    and steps_turned(plan, field, day, hour + 1) <= steps_turned(plan, field, day, 24)
}

proof fn only_rain_so_far(plan: Farm, field: Field, day: Size, wedge: WedgeIndex, hour: Int) {
  require 0 <= hour <= 24
  require every step in 0..steps_turned(plan, field, day, 24) {
    wedge_under(arm_at(plan, field, 24 * day), step) != wedge
  }

  claim held_at(plan, field, wedge, 24 * day + hour)
    <= held_at(plan, field, wedge, 24 * day) + hour * ledger.hourly(rain_on(plan, day))

  if hour > 0 {
    last = 24 * day + hour - 1
    only_rain_so_far(plan, field, day, wedge, hour - 1)
    arm_through_day(plan, field, day, hour - 1)
    one_more_hour(plan, field, day, hour - 1)
    prove every step in 0..travel_in(plan, field, last) {
      wedge_under(arm_at(plan, field, last), step) == wedge_under(
        arm_at(plan, field, 24 * day),
        steps_turned(plan, field, day, hour - 1) + step,
      )
    }

    prove irrigation_in(plan, field, wedge, last) == 0
  }
}

spec fn water_at(plan: Farm, field: Field, hour: Int) -> Int {
  range_list(0, wedge_count).sum(wedge => held_at(plan, field, wedge, hour))
}

// What's left unexplained in the day's first hours, which only the crop can have taken.
spec fn drunk_by(plan: Farm, field: Field, day: Int, hour: Int) -> Int {
  water_at(plan, field, 24 * day)
    + hour * wedge_count * ledger.hourly(rain_on(plan, day))
    + pumped(plan, field, day, hour)
    - water_at(plan, field, 24 * day + hour)
    - ledger.lost_in(plan, field, 24 * day, 24 * day + hour)
}

proof fn balance_so_far(plan: Farm, field: Field, day: Size, hour: Int) {
  require 0 <= hour <= 24

  spec wanted = hour * wedge_count * ledger.hourly(crop_use_on(plan, day))
  claim 0 <= drunk_by(plan, field, day, hour) <= wanted
  claim drunk_by(plan, field, day, hour) == wanted
    or any done in 24 * day..24 * day + hour { ledger.ends_below(plan, field, done, 1) }

  if hour > 0 {
    balance_so_far(plan, field, day, hour - 1)
    hour_balances(plan, field, day, hour - 1)
  }
}

proof fn hour_balances(plan: Farm, field: Field, day: Size, hour: Int) {
  require 0 <= hour < 24

  spec drunk = drunk_by(plan, field, day, hour + 1) - drunk_by(plan, field, day, hour)
  spec wanted = wedge_count * ledger.hourly(crop_use_on(plan, day))
  claim 0 <= drunk <= wanted
  claim drunk == wanted or ledger.ends_below(plan, field, 24 * day + hour, 1)

  now = 24 * day + hour
  travel = travel_in(plan, field, now)
  prove steps_over_first(wedge_count, arm_at(plan, field, now), travel) == travel by {
    every_step_waters_one_wedge(arm_at(plan, field, now), travel, wedge_count)
  }

  prove pumped(plan, field, day, hour + 1)
      == pumped(plan, field, day, hour) + travel * ledger.step_depth(field, travel) by {
    one_more_hour(plan, field, day, hour)
  }

  prove ledger.lost_in(plan, field, 24 * day, now + 1)
    == ledger.lost_in(plan, field, 24 * day, now) + ledger.lost_in_hour(plan, field, now)
  wedges_balance(plan, field, now, wedge_count)
}

// The steps that are over the first `count` wedges.
spec fn steps_over_first(count: Int, from: Int, travel: Int) -> Int {
  range_list(0, count).sum(wedge => arm.steps_counted(wedge, from, travel))
}

proof fn every_step_waters_one_wedge(from: Int, travel: Int, count: Int) {
  require from >= 0 and travel >= 0 and count >= 0
  claim steps_over_first(count, from, travel)
    == range_list(0, travel).count(step => wedge_under(from, step) < count)

  if count > 0 { every_step_waters_one_wedge(from, travel, count - 1) }
}

// What's left unexplained in one hour, in the first `count` wedges.
spec fn drunk_by_first(count: Int, plan: Farm, field: Field, hour: Int) -> Int {
  require 0 <= count <= wedge_count

  travel = travel_in(plan, field, hour)
  range_list(0, count).sum(wedge => held_at(plan, field, wedge, hour))
    + count * ledger.hourly(rain_on(plan, hour / 24))
    + steps_over_first(count, arm_at(plan, field, hour), travel) * ledger.step_depth(field, travel)
    - range_list(0, count).sum(wedge => held_at(plan, field, wedge, hour + 1))
    - range_list(0, count).sum(wedge => ledger.overflow_in(plan, field, wedge, hour))
}

proof fn wedges_balance(plan: Farm, field: Field, hour: Int, count: Int) {
  require hour >= 0 and 0 <= count <= wedge_count

  spec wanted = count * ledger.hourly(crop_use_on(plan, hour / 24))
  spec drunk = drunk_by_first(count, plan, field, hour)
  claim 0 <= drunk <= wanted
  claim drunk == wanted or ledger.ends_below(plan, field, hour, 1)

  if count > 0 {
    wedges_balance(plan, field, hour, count - 1)
    prove irrigation_in(plan, field, count - 1, hour) >= 0
    prove if held_at(plan, field, count - 1, hour + 1) == 0 {
      ledger.is_below(plan, field, count - 1, hour + 1, 1)
    }
  }
}
