// How far an arm really turned in each hour, given where its breakdowns left it standing.
//
// A breakdown says where the arm was when it was fixed. The shifts would have taken it some steps
// past that bearing by then, and those last steps are the ones that it never took. Hours and
// minutes are numbered from the start of the first day.
import ./arm { Travel, steps_per_degree, steps_per_turn }
import ./farm { Bearing, Farm, Field, Shift }
import ./ledger

// `travels` has each hour until the field's last breakdown is fixed, whether or not that counts.
// After that, the shifts run as typed. `overshoots` has the steps that each breakdown that counts
// took away, by the hour that begins as it's fixed.
pub data Route { travels: List<Travel>, overshoots: Map<Int, Int> }

// Whether this is the ledger's account of the field's arm.
pub spec fn Route.follows(self, plan: Farm, field: Field) -> Bool {
  every hour, travel in @travels { travel == ledger.travel_in(plan, field, hour) }
    and every hour: Int {
      hour < @travels.size or ledger.missed_in(plan, field, hour) == 0
    }
    and every hour: Int { @overshoots.has(hour) == ledger.is_fix(plan, field, hour) }
}

spec fn are_overshoots(found: Map<Int, Int>, plan: Farm, field: Field, end: Int) -> Bool {
  every hour: Int {
    found.has(hour) == (hour <= end and ledger.is_fix(plan, field, hour))
      and if found.get(hour) is some(steps) { steps == ledger.overshoot(plan, field, hour) }
  }
}

pub fn Route.new(plan: Farm, field: Field) -> Route {
  claim result.follows(plan, field)

  var travels = List.filled_by(last_breakdown_end(plan, field), hour => speed_in(plan, field, hour))
  overshoots = find_overshoots(plan, field, travels.size)
  spec end = travels.size
  prove every hour: Int {
    if hour >= end { ledger.steps_behind(plan, field, hour + 1) == 0 }
  } by {
    caught_up(plan, field, end, hour + 1)
  }

  var owed = 0
  for hour in reverse 0..travels.size {
    invariant travels.size == end
    invariant owed
      == max(ledger.steps_behind(plan, field, hour + 1) - ledger.speed_in(plan, field, hour), 0)
    invariant every i, travel in travels {
      travel
        == if i < hour { ledger.speed_in(plan, field, i) } else { ledger.travel_in(plan, field, i) }
    }

    if overshoots.get(hour + 1) is some(steps) { owed = steps }
    missed = min(owed, travels[hour])
    travels[hour] -= missed
    owed -= missed
  }

  Route { travels, overshoots }
}

proof fn caught_up(plan: Farm, field: Field, end: Size, hour: Int) {
  require ledger.is_all_fixed(plan, field, end) and hour > end
  claim ledger.steps_behind(plan, field, hour) == 0
  decreases 24 * farm.latest_day(plan) + 25 - hour

  if hour <= 24 * farm.latest_day(plan) + 24 { caught_up(plan, field, end, hour + 1) }
}

fn last_breakdown_end(plan: Farm, field: Field) -> Size {
  claim ledger.is_all_fixed(plan, field, result)

  var end = 0
  for date, breakdown in field.breakdowns {
    invariant end >= 0 and every typed, seen in field.breakdowns {
      _rest.has(typed) or plan.hour_of(typed, seen.hour) <= end
    }

    end = max(end, plan.hour_of(date, breakdown.hour))
  }

  end
}

fn speed_in(plan: Farm, field: Field, hour: Size) -> Travel {
  claim result == ledger.speed_in(plan, field, hour)

  farm.travel(field.shifts.get(plan.date_of(hour / 24)), hour % 24)
}

// The bearing of the breakdown that's fixed as this hour ends, if there is one.
fn fixed_after(plan: Farm, field: Field, hour: Size) -> Bearing? {
  claim result == ledger.seen_at(plan, field, hour + 1)

  breakdown = try field.breakdowns.get(plan.date_of(hour / 24))
  if breakdown.hour == hour % 24 + 1 { breakdown.bearing } else { none }
}

fn find_overshoots(plan: Farm, field: Field, end: Size) -> Map<Int, Int> {
  claim are_overshoots(result, plan, field, end)

  // The arm was last seen at `bearing`, and `steps` have been typed since.
  var overshoots = Map<Int, Int>(), bearing = field.first_bearing, steps = 0
  for hour in 0..end {
    invariant ledger.seen_at(plan, field, ledger.last_fix(plan, field, hour)) == bearing
    invariant steps == ledger.steps_typed(plan, field, ledger.last_fix(plan, field, hour), hour)
    invariant are_overshoots(overshoots, plan, field, hour)

    steps += speed_in(plan, field, hour)
    prove steps == ledger.steps_typed(plan, field, ledger.last_fix(plan, field, hour), hour + 1)
    stood = fixed_after(plan, field, hour) else continue
    needed = ((stood - bearing) * steps_per_degree).floor_mod(steps_per_turn)
    prove steps - needed
      == ledger.steps_beyond(plan, field, ledger.last_fix(plan, field, hour), hour + 1)
    if needed <= steps {
      overshoots[hour + 1] = (steps - needed) % steps_per_turn
      (bearing, steps) = (stood, 0)
    }
  }

  overshoots
}

// The steps that the arm turns in this hour, whose day has this shift.
pub fn Route.travel(self, shift: Shift?, hour: Size) -> Travel {
  claim every plan: Farm, field: Field {
    if @follows(plan, field) and shift == field.shifts.get(farm.calendar_date(plan, hour / 24)) {
      result == ledger.travel_in(plan, field, hour)
    }
  }

  @travels.get(hour) else farm.travel(shift, hour % 24)
}

// Whether a breakdown is still to be fixed as this hour begins. A shift that's added then can
// change which breakdowns count and when the arm stopped, and so even the days before that shift.
pub fn Route.may_change_with_shift_at(self, hour: Int) -> Bool { hour < @travels.size }

// Whether a breakdown took any running time from this day's shift.
pub fn Route.cuts_short(self, shift: Shift?, day: Size) -> Bool {
  for hour in 0..24 {
    if @travel(shift, day * 24 + hour) < farm.travel(shift, hour) { return true }
  }

  false
}

// Whether a breakdown that counts is fixed as this hour begins.
pub fn Route.is_fix(self, hour: Int) -> Bool { @overshoots.has(hour) }

// The minute in which the arm stopped, for the breakdown that's fixed as this hour begins.
pub fn Route.stopped_at(self, plan: Farm, field: Field, fixed: Size) -> Int {
  require @is_fix(fixed)
  claim if @follows(plan, field) {
    every hour in 0..fixed {
      hour * 60 <= result or ledger.travel_in(plan, field, hour) == 0
    }
  }

  for hour in reverse 0..fixed {
    if @travels[hour] > 0 {
      return hour * 60 + @travels[hour] * 60 / speed_in(plan, field, hour)
    }

    if @is_fix(hour) { return hour * 60 }
  }

  0
}
