// How far an arm really turned in each hour, given where its breakdowns left it standing.
//
// A breakdown says where the arm was when it was fixed. The shifts would have taken it some steps
// past that bearing by then, and those last steps are the ones that it never took. Hours and
// minutes are numbered from the start of the first day.
import ./arm { Travel, steps_per_degree, steps_per_turn }
import ./farm { Farm, Field, Shift }
import ./ledger

// `travels` has each hour until the field's last breakdown is fixed, whether or not that counts.
// After that, the shifts run as typed. `overshoots` has the steps that each breakdown that counts
// took away, by the hour that begins as it's fixed.
pub data Route { travels: List<Travel>, overshoots: Map<Int, Int> }

// Whether this is the ledger's account of the field's arm.
pub spec fn Route.follows(self, plan: Farm, field: Field) -> Bool {
  every hour, travel in @travels { travel == ledger.travel_in(plan, field, hour) }
    and ledger.is_all_fixed(plan, field, @travels.size)
    and are_overshoots(@overshoots, plan, field, @travels.size)
}

spec fn are_overshoots(found: Map<Int, Int>, plan: Farm, field: Field, end: Int) -> Bool {
  every hour: Int {
    found.has(hour) == (hour <= end and ledger.is_fix(plan, field, hour))
      and if found.get(hour) is some(steps) { steps == ledger.overshoot(plan, field, hour) }
  }
}

pub fn Route.new(plan: Farm, field: Field) -> Route {
  claim result.follows(plan, field)

  var travels = List.filled_by(last_breakdown_end(plan, field), hour => speed_in(plan, field, hour))
  overshoots = find_overshoots(plan, field, travels.size)
  var owed = 0
  for hour in reverse 0..travels.size {
    if overshoots.get(hour + 1) is some(steps) { owed = steps }
    missed = min(owed, travels[hour])
    travels[hour] -= missed
    owed -= missed
  }

  Route { travels, overshoots }
}

fn last_breakdown_end(plan: Farm, field: Field) -> Size {
  claim ledger.is_all_fixed(plan, field, result)

  var end = 0
  for date, breakdown in field.breakdowns { end = max(end, plan.hour_of(date, breakdown.hour)) }

  end
}

fn speed_in(plan: Farm, field: Field, hour: Size) -> Travel {
  claim result == ledger.speed_in(plan, field, hour)

  farm.travel(field.shifts.get(plan.date_of(hour / 24)), hour % 24)
}

fn find_overshoots(plan: Farm, field: Field, end: Size) -> Map<Int, Int> {
  claim are_overshoots(result, plan, field, end)

  // The arm was last seen at `bearing`, and `steps` have been typed since.
  var overshoots = Map<Int, Int>(), bearing = field.first_bearing, steps = 0
  for hour in 0..end {
    steps += speed_in(plan, field, hour)
    breakdown = field.breakdowns.get(plan.date_of(hour / 24)) else continue
    needed = (breakdown.bearing - bearing).floor_mod(360) * steps_per_degree
    if breakdown.hour == hour % 24 + 1 and needed <= steps {
      overshoots[hour + 1] = (steps - needed) % steps_per_turn
      (bearing, steps) = (breakdown.bearing, 0)
    }
  }

  overshoots
}

// The steps that the arm turns in this hour, whose day has this shift.
pub fn Route.travel(self, shift: Shift?, hour: Size) -> Travel {
  @travels.get(hour) else farm.travel(shift, hour % 24)
}

// The hour that begins as the field's last breakdown is fixed. Only a shift before that can change
// which breakdowns count, or when the arm stopped.
pub fn Route.settled(self) -> Size { @travels.size }

// Whether a breakdown took any running time from this day's shift.
pub fn Route.cuts_short(self, shift: Shift?, day: Size) -> Bool {
  for hour in 0..24 {
    if @travel(shift, day * 24 + hour) < farm.travel(shift, hour) { return true }
  }

  false
}

// Whether a breakdown that counts is fixed as this hour begins.
pub fn Route.is_fix(self, hour: Int) -> Bool { @overshoots.has(hour) }

// The minute in which the arm stopped, for the breakdown that's fixed as this hour begins.
pub fn Route.stopped_at(self, plan: Farm, field: Field, fixed: Size) -> Int {
  require @is_fix(fixed)

  for hour in reverse 0..fixed {
    if @travels[hour] > 0 {
      return hour * 60 + @travels[hour] * 60 / speed_in(plan, field, hour)
    }

    if @is_fix(hour) { return hour * 60 }
  }

  0
}
