// The steps behind the promises, most of which go through a day an hour at a time.
part of promises

proof fn arm_through_day(plan: Farm, field: Field, day: Size, hour: Int) {
  require 0 <= hour <= 24
  claim arm_at(plan, field, 24 * day + hour)
    == (arm_at(plan, field, 24 * day) + steps_turned(plan, field, day, hour)) % steps_per_turn

  if hour > 0 {
    arm_through_day(plan, field, day, hour - 1)
    one_more_hour(plan, field, day, hour - 1)
    never_turns_back(plan, field, day, 0, hour - 1)
  }
}

proof fn one_more_hour(plan: Farm, field: Field, day: Size, hour: Int) {
  require 0 <= hour < 24
  claim steps_turned(plan, field, day, hour + 1)
    == steps_turned(plan, field, day, hour) + travel_in(plan, field, 24 * day + hour)
}

proof fn never_turns_back(plan: Farm, field: Field, day: Size, from: Int, to: Int) {
  require 0 <= from <= to <= 24
  claim steps_turned(plan, field, day, from) <= steps_turned(plan, field, day, to)
  decreases to

  if from < to { never_turns_back(plan, field, day, from, to - 1) }
}

proof fn only_rain_so_far(plan: Farm, field: Field, day: Size, wedge: WedgeIndex, hour: Int) {
  require 0 <= hour <= 24
  require every step in 0..steps_turned(plan, field, day, 24) {
    wedge_under(arm_at(plan, field, 24 * day), step) != wedge
  }

  claim held_at(plan, field, wedge, 24 * day + hour)
    <= held_at(plan, field, wedge, 24 * day)
      + hour * ledger.hourly(rain_on(plan, day))
      + correction_by(plan, field, day, wedge, hour)
  claim field.readings.has(calendar_date(plan, day))
    or correction_by(plan, field, day, wedge, hour) == 0

  if hour > 0 {
    last = 24 * day + hour - 1
    only_rain_so_far(plan, field, day, wedge, hour - 1)
    arm_through_day(plan, field, day, hour - 1)
    one_more_hour(plan, field, day, hour - 1)
    never_turns_back(plan, field, day, 0, hour - 1)
    never_turns_back(plan, field, day, hour, 24)
    prove correction_by(plan, field, day, wedge, hour)
      == correction_by(plan, field, day, wedge, hour - 1)
        + ledger.correction_in(plan, field, wedge, last)
    prove every step in 0..travel_in(plan, field, last) {
      wedge_under(arm_at(plan, field, last), step) == wedge_under(
        arm_at(plan, field, 24 * day),
        steps_turned(plan, field, day, hour - 1) + step,
      )
    }

    prove irrigation_in(plan, field, wedge, last) == 0
  }
}

spec fn water_at(plan: Farm, field: Field, hour: Int) -> Int {
  range_list(0, wedge_count).sum(wedge => held_at(plan, field, wedge, hour))
}

// What's left unexplained in the day's first hours, which only the crop can have taken.
spec fn drunk_by(plan: Farm, field: Field, day: Int, hour: Int) -> Int {
  water_at(plan, field, 24 * day)
    + hour * wedge_count * ledger.hourly(rain_on(plan, day))
    + pumped(plan, field, day, hour)
    + ledger.corrected_in(plan, field, 24 * day, 24 * day + hour)
    - water_at(plan, field, 24 * day + hour)
    - ledger.lost_in(plan, field, 24 * day, 24 * day + hour)
}

proof fn balance_so_far(plan: Farm, field: Field, day: Size, hour: Int) {
  require 0 <= hour <= 24

  spec wanted = hour * wedge_count * ledger.hourly(crop_use_on(plan, day))
  claim 0 <= drunk_by(plan, field, day, hour) <= wanted
  claim drunk_by(plan, field, day, hour) == wanted
    or any done in 24 * day..24 * day + hour { runs_dry(plan, field, done) }

  if hour > 0 {
    balance_so_far(plan, field, day, hour - 1)
    hour_balances(plan, field, day, hour - 1)
  }
}

proof fn hour_balances(plan: Farm, field: Field, day: Size, hour: Int) {
  require 0 <= hour < 24

  spec drunk = drunk_by(plan, field, day, hour + 1) - drunk_by(plan, field, day, hour)
  spec wanted = wedge_count * ledger.hourly(crop_use_on(plan, day))
  claim 0 <= drunk <= wanted
  claim drunk == wanted or runs_dry(plan, field, 24 * day + hour)

  now = 24 * day + hour
  travel = travel_in(plan, field, now)
  prove steps_over_first(wedge_count, arm_at(plan, field, now), travel) == travel by {
    every_step_waters_one_wedge(arm_at(plan, field, now), travel, wedge_count)
  }

  prove pumped(plan, field, day, hour + 1)
      == pumped(plan, field, day, hour)
        + travel * ledger.step_depth(field, speed_in(plan, field, now)) by {
    one_more_hour(plan, field, day, hour)
  }

  prove ledger.lost_in(plan, field, 24 * day, now + 1)
    == ledger.lost_in(plan, field, 24 * day, now) + ledger.lost_in_hour(plan, field, now)
  prove ledger.corrected_in(plan, field, 24 * day, now + 1)
    == ledger.corrected_in(plan, field, 24 * day, now) + ledger.corrected_in_hour(plan, field, now)
  wedges_balance(plan, field, now, wedge_count)
}

// The steps that are over the first `count` wedges.
spec fn steps_over_first(count: Int, from: Int, travel: Int) -> Int {
  range_list(0, count).sum(wedge => arm.steps_counted(wedge, from, travel))
}

proof fn every_step_waters_one_wedge(from: Int, travel: Int, count: Int) {
  require from >= 0 and travel >= 0 and count >= 0
  claim steps_over_first(count, from, travel)
    == range_list(0, travel).count(step => wedge_under(from, step) < count)

  if count > 0 { every_step_waters_one_wedge(from, travel, count - 1) }
}

// What's left unexplained in one hour, in the first `count` wedges.
spec fn drunk_by_first(count: Int, plan: Farm, field: Field, hour: Int) -> Int {
  require 0 <= count <= wedge_count

  travel = travel_in(plan, field, hour)
  range_list(0, count).sum(wedge => held_at(plan, field, wedge, hour))
    + count * ledger.hourly(rain_on(plan, hour / 24))
    + steps_over_first(count, arm_at(plan, field, hour), travel) * ledger.step_depth(
      field,
      speed_in(plan, field, hour),
    )
    + range_list(0, count).sum(wedge => ledger.correction_in(plan, field, wedge, hour))
    - range_list(0, count).sum(wedge => held_at(plan, field, wedge, hour + 1))
    - range_list(0, count).sum(wedge => ledger.overflow_in(plan, field, wedge, hour))
}

proof fn wedges_balance(plan: Farm, field: Field, hour: Int, count: Int) {
  require hour >= 0 and 0 <= count <= wedge_count

  spec wanted = count * ledger.hourly(crop_use_on(plan, hour / 24))
  spec drunk = drunk_by_first(count, plan, field, hour)
  claim 0 <= drunk <= wanted
  claim drunk == wanted or runs_dry(plan, field, hour)

  if count > 0 {
    wedges_balance(plan, field, hour, count - 1)
    prove irrigation_in(plan, field, count - 1, hour) >= 0

    // One more wedge adds just what went from that wedge.
    prove drunk
      == drunk_by_first(count - 1, plan, field, hour)
        + held_at(plan, field, count - 1, hour)
        + ledger.hourly(rain_on(plan, hour / 24))
        + irrigation_in(plan, field, count - 1, hour)
        - ledger.balanced_in(plan, field, count - 1, hour)
        - ledger.overflow_in(plan, field, count - 1, hour)
    prove if ledger.balanced_in(plan, field, count - 1, hour) == 0 { runs_dry(plan, field, hour) }
  }
}

proof fn uncorrected_so_far(plan: Farm, field: Field, day: Size, hour: Int) {
  require 0 <= hour <= 24 and not field.readings.has(calendar_date(plan, day))
  claim ledger.corrected_in(plan, field, 24 * day, 24 * day + hour) == 0
  claim every done in 24 * day..24 * day + hour {
    if runs_dry(plan, field, done) { ledger.ends_below(plan, field, done, 1) }
  }

  if hour > 0 {
    last = 24 * day + hour - 1
    uncorrected_so_far(plan, field, day, hour - 1)
    prove every wedge in 0..wedge_count {
      held_at(plan, field, wedge, last + 1) == ledger.balanced_in(plan, field, wedge, last)
    }

    prove ledger.corrected_in_hour(plan, field, last) == 0
  }
}

// The steps that are typed from when the arm was last seen until this hour ends.
spec fn steps_since_seen(plan: Farm, field: Field, hour: Int) -> Int {
  ledger.steps_typed(plan, field, last_fix(plan, field, hour), hour + 1)
}

proof fn one_more_since_seen(plan: Farm, field: Field, hour: Int) {
  require hour >= 0
  claim steps_since_seen(plan, field, hour) >= 0
  claim steps_since_seen(plan, field, hour)
    == speed_in(plan, field, hour)
      + if last_fix(plan, field, hour) == hour {
        0
      } else {
        steps_since_seen(plan, field, hour - 1)
      }
}

// A breakdown never puts the arm back past where it was last seen.
proof fn behind_is_typed(plan: Farm, field: Field, hour: Int) {
  require hour >= 0
  claim steps_behind(plan, field, hour + 1) <= steps_since_seen(plan, field, hour)
  decreases 24 * farm.latest_day(plan) + 24 - hour

  one_more_since_seen(plan, field, hour + 1)
  if hour < 24 * farm.latest_day(plan) + 24 { behind_is_typed(plan, field, hour + 1) }
}

proof fn arm_since_seen(plan: Farm, field: Field, hour: Int) {
  require hour >= 0

  spec seen = ledger.position_seen(plan, field, last_fix(plan, field, hour))
  claim arm_at(plan, field, hour + 1)
    == (seen + steps_since_seen(plan, field, hour) - steps_behind(plan, field, hour + 1))
      % steps_per_turn
  claim if ledger.is_fix(plan, field, hour + 1) {
    arm_at(plan, field, hour + 1) == ledger.position_seen(plan, field, hour + 1)
  }

  one_more_since_seen(plan, field, hour)
  behind_is_typed(plan, field, hour)
  if hour > 0 { arm_since_seen(plan, field, hour - 1) }
}

proof fn arm_at_fix(plan: Farm, field: Field, fixed: Int) {
  require ledger.is_fix(plan, field, fixed)
  claim arm_at(plan, field, fixed) == ledger.position_seen(plan, field, fixed)

  arm_since_seen(plan, field, fixed - 1)
}

proof fn stays_put(plan: Farm, field: Field, from: Size, to: Int) {
  require from <= to
  claim if stands(plan, field, from, to) { arm_at(plan, field, from) == arm_at(plan, field, to) }

  if from < to { stays_put(plan, field, from, to - 1) }
}

spec fn next_fix(plan: Farm, field: Field, hour: Int) -> Int {
  decreases 24 * farm.latest_day(plan) + 25 - hour

  if hour > 24 * farm.latest_day(plan) + 24 or ledger.is_fix(plan, field, hour) { return hour }
  next_fix(plan, field, hour + 1)
}

proof fn stands_until_fix(plan: Farm, field: Field, hour: Int) {
  require steps_behind(plan, field, hour) > 0

  spec fixed = next_fix(plan, field, hour)
  claim hour <= fixed <= 24 * farm.latest_day(plan) + 24
  claim ledger.is_fix(plan, field, fixed) and stands(plan, field, hour, fixed)

  decreases 24 * farm.latest_day(plan) + 25 - hour

  if not ledger.is_fix(plan, field, hour) { stands_until_fix(plan, field, hour + 1) }
}
