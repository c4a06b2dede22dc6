// What the grower relies on for a whole day, stated without the ledger's formulas, so that a slip
// that's in both the ledger and the code would still show. None of this runs.
import ./arm { WedgeIndex, steps_per_turn, wedge_count, wedge_under }
import ./farm { Farm, Field, calendar_date, crop_use_on, rain_on }
import ./forecast { Forecast }
import ./ledger { arm_at, held_at, irrigation_in, travel_in }
import ./soil { Circle, units_per_hundredth }

part promise_lemmas

// The steps that the day's shift has turned the arm by this hour of it.
pub spec fn steps_turned(plan: Farm, field: Field, day: Int, hour: Int) -> Int {
  shift = field.shifts.get(calendar_date(plan, day)) else return 0
  shift.speed * max(min(hour, shift.to) - shift.from, 0)
}

// The arm begins the season at its first bearing, and each later day where it stopped.
pub proof fn arm_resumes(plan: Farm, outlook: Forecast, index: Size, day: Size, hour: Int) {
  require outlook.follows(plan) and index < plan.fields.size and day < outlook.weather.size
  require 0 <= hour <= 24

  spec field = plan.fields[index]
  spec days = outlook.tracks[index].days
  spec stopped = if day == 0 {
    field.first_bearing * arm.steps_per_degree
  } else {
    days[day - 1].end.arm
  }

  claim days[day].end.arm == (stopped + steps_turned(plan, field, day, 24)) % steps_per_turn
  claim if outlook.circle_at(plan, index, 24 * day + hour) returns circle {
    circle.arm == (stopped + steps_turned(plan, field, day, hour)) % steps_per_turn
  }

  arm_through_day(plan, field, day, hour)
}

// On a day when the arm doesn't reach a wedge, the wedge gains no more than the day's rain.
pub proof fn unreached_wedge_gains_only_rain(
  plan: Farm,
  outlook: Forecast,
  index: Size,
  day: Size,
  wedge: WedgeIndex,
) {
  require outlook.follows(plan) and index < plan.fields.size and day < outlook.weather.size

  spec field = plan.fields[index]
  spec start = outlook.tracks[index].start_of(field, day)
  spec end = outlook.tracks[index].days[day].end

  require every step in 0..steps_turned(plan, field, day, 24) {
    wedge_under(start.arm, step) != wedge
  }

  claim end.wedges[wedge].held
    <= start.wedges[wedge].held + rain_on(plan, day).units * units_per_hundredth

  only_rain_so_far(plan, field, day, wedge, 24)
}

pub spec fn water_in(circle: Circle) -> Int {
  range_list(0, wedge_count).sum(i => circle.wedges[i].held)
}

// The depth that the day's shift has pumped by this hour of it, added up over the wedges.
pub spec fn pumped(plan: Farm, field: Field, day: Int, hour: Int) -> Int {
  shift = field.shifts.get(calendar_date(plan, day)) else return 0
  steps_turned(plan, field, day, hour) * ledger.step_depth(field, shift.speed)
}

// No water goes uncounted. Of all that a field had and got in a day, what's neither there at
// midnight nor counted as lost is the crop's use, or less if a wedge ran dry.
pub proof fn water_balances(plan: Farm, outlook: Forecast, index: Size, day: Size) {
  require outlook.follows(plan) and index < plan.fields.size and day < outlook.weather.size

  spec field = plan.fields[index]
  spec start = outlook.tracks[index].start_of(field, day)
  spec found = outlook.tracks[index].days[day]
  spec rain = wedge_count * rain_on(plan, day).units * units_per_hundredth
  spec wanted = wedge_count * crop_use_on(plan, day).units * units_per_hundredth
  spec drunk =
    water_in(start) + rain + pumped(plan, field, day, 24) - water_in(found.end) - found.lost
  claim 0 <= drunk <= wanted
  claim if found.lowest > 0 { drunk == wanted }

  balance_so_far(plan, field, day, 24)
  prove water_in(start) == water_at(plan, field, 24 * day)
  prove water_in(found.end) == water_at(plan, field, 24 * day + 24)
}
