// What the grower relies on for a whole day, stated without the ledger's formulas, so that a slip
// that's in both the ledger and the code would still show. None of this runs.
import ./arm { WedgeIndex, steps_per_turn, wedge_count, wedge_under }
import ./farm { Breakdown, Farm, Field, Reading, calendar_date, crop_use_on, rain_on }
import ./forecast { Forecast }
import ./ledger { arm_at, held_at, irrigation_in, last_fix, speed_in, steps_behind, travel_in }
import ./route { Route }
import ./soil { Circle, units_per_hundredth }

part promise_lemmas

// The steps that the day's shift has turned the arm by this hour of it, but for those that a
// breakdown took.
pub spec fn steps_turned(plan: Farm, field: Field, day: Int, hour: Int) -> Int {
  steps_due(plan, field, day, hour) - ledger.steps_missed(plan, field, 24 * day, 24 * day + hour)
}

spec fn steps_due(plan: Farm, field: Field, day: Int, hour: Int) -> Int {
  shift = field.shifts.get(calendar_date(plan, day)) else return 0
  shift.speed * max(min(hour, shift.to) - shift.from, 0)
}

// The arm begins the season at its first bearing, and each later day where it stopped.
pub proof fn arm_resumes(plan: Farm, outlook: Forecast, index: Size, day: Size, hour: Int) {
  require outlook.follows(plan) and index < plan.fields.size and day < outlook.weather.size
  require 0 <= hour <= 24

  spec field = plan.fields[index]
  spec days = outlook.tracks[index].days
  spec stopped = if day == 0 {
    field.first_bearing * arm.steps_per_degree
  } else {
    days[day - 1].end.arm
  }

  claim days[day].end.arm == (stopped + steps_turned(plan, field, day, 24)) % steps_per_turn
  claim if outlook.circle_at(plan, index, 24 * day + hour) returns circle {
    circle.arm == (stopped + steps_turned(plan, field, day, hour)) % steps_per_turn
  }

  arm_through_day(plan, field, day, hour)
}

// On a day when the arm doesn't reach a wedge, the wedge gains no more than the day's rain and
// what a probe corrects, which is nothing if the day has no reading.
pub proof fn unreached_wedge_gains_only_rain(
  plan: Farm,
  outlook: Forecast,
  index: Size,
  day: Size,
  wedge: WedgeIndex,
) {
  require outlook.follows(plan) and index < plan.fields.size and day < outlook.weather.size

  spec field = plan.fields[index]
  spec start = outlook.tracks[index].start_of(field, day)
  spec end = outlook.tracks[index].days[day].end
  spec corrected = correction_by(plan, field, day, wedge, 24)

  require every step in 0..steps_turned(plan, field, day, 24) {
    wedge_under(start.arm, step) != wedge
  }

  claim end.wedges[wedge].held
    <= start.wedges[wedge].held + rain_on(plan, day).units * units_per_hundredth + corrected
  claim field.readings.has(calendar_date(plan, day)) or corrected == 0

  only_rain_so_far(plan, field, day, wedge, 24)
}

// What probes have added to the wedge in the day's first hours.
spec fn correction_by(plan: Farm, field: Field, day: Int, wedge: WedgeIndex, hour: Int) -> Int {
  range_list(24 * day, 24 * day + hour).sum(done => ledger.correction_in(plan, field, wedge, done))
}

pub spec fn water_in(circle: Circle) -> Int {
  range_list(0, wedge_count).sum(i => circle.wedges[i].held)
}

// The depth that the day's shift has pumped by this hour of it, added up over the wedges.
pub spec fn pumped(plan: Farm, field: Field, day: Int, hour: Int) -> Int {
  shift = field.shifts.get(calendar_date(plan, day)) else return 0
  steps_turned(plan, field, day, hour) * ledger.step_depth(field, shift.speed)
}

// Whether the crop leaves some wedge empty in this hour.
spec fn runs_dry(plan: Farm, field: Field, hour: Int) -> Bool {
  any wedge in 0..wedge_count { ledger.balanced_in(plan, field, wedge, hour) == 0 }
}

// No water goes uncounted. Of all that a field had and got in a day, with the probes' corrections,
// what's neither there at midnight nor counted as lost is the crop's use, or less if a wedge ran
// dry.
pub proof fn water_balances(plan: Farm, outlook: Forecast, index: Size, day: Size) {
  require outlook.follows(plan) and index < plan.fields.size and day < outlook.weather.size

  spec field = plan.fields[index]
  spec start = outlook.tracks[index].start_of(field, day)
  spec found = outlook.tracks[index].days[day]
  spec rain = wedge_count * rain_on(plan, day).units * units_per_hundredth
  spec wanted = wedge_count * crop_use_on(plan, day).units * units_per_hundredth
  spec drunk = water_in(start)
    + rain
    + pumped(plan, field, day, 24)
    + found.corrected
    - water_in(found.end)
    - found.lost
  claim 0 <= drunk <= wanted
  claim drunk == wanted or any hour in 24 * day..24 * day + 24 { runs_dry(plan, field, hour) }

  // A reading may refill a wedge in the hour that it runs dry.
  claim if not field.readings.has(calendar_date(plan, day)) {
    found.corrected == 0 and (found.lowest == 0 or drunk == wanted)
  }

  balance_so_far(plan, field, day, 24)
  if not field.readings.has(calendar_date(plan, day)) { uncorrected_so_far(plan, field, day, 24) }
  prove water_in(start) == water_at(plan, field, 24 * day)
  prove water_in(found.end) == water_at(plan, field, 24 * day + 24)
}

// At the hour of a reading, its wedge is exactly as full as the probe found it.
pub proof fn wedge_is_as_read(
  plan: Farm,
  outlook: Forecast,
  index: Size,
  day: Size,
  wedge: WedgeIndex,
  seen: Reading,
) {
  require outlook.follows(plan) and index < plan.fields.size and day < outlook.weather.size

  spec field = plan.fields[index]

  require field.readings.get(calendar_date(plan, day)) is some(of_day) and of_day.get(wedge) == seen

  claim if outlook.circle_at(plan, index, 24 * day + seen.hour) returns circle {
    circle.wedges[wedge].held * 100 == circle.wedges[wedge].capacity * seen.percent
  }

  prove ledger.probe_in(plan, field, wedge, 24 * day + seen.hour - 1)
    == soil.Probe { wedge, percent: seen.percent }
  prove held_at(plan, field, wedge, 24 * day + seen.hour) * 100
    == ledger.capacity(field, wedge) * seen.percent
}

// When a breakdown that counts is fixed, the arm is exactly where she saw it.
pub proof fn arm_is_as_seen(
  plan: Farm,
  outlook: Forecast,
  index: Size,
  day: Size,
  seen: Breakdown,
) {
  require outlook.follows(plan) and index < plan.fields.size and day < outlook.weather.size

  spec field = plan.fields[index]
  spec fixed = 24 * day + seen.hour

  require field.breakdowns.get(calendar_date(plan, day)) == seen
  require outlook.tracks[index].route.is_fix(fixed)

  claim if outlook.circle_at(plan, index, fixed) returns circle {
    circle.arm == seen.bearing * arm.steps_per_degree
  }

  arm_at_fix(plan, field, fixed)
}

// In each hour that begins after the minute that she's told, and before the fix, the arm stands
// where she saw it and waters nothing.
pub proof fn broken_arm_waters_nothing(
  plan: Farm,
  field: Field,
  route: Route,
  fixed: Size,
  hour: Size,
  wedge: WedgeIndex,
) {
  require route.follows(plan, field) and route.is_fix(fixed) and hour < fixed
  claim if route.stopped_at(plan, field, fixed) returns minute and minute < hour * 60 {
    arm_at(plan, field, hour) == ledger.position_seen(plan, field, fixed)
      and irrigation_in(plan, field, wedge, hour) == 0
  }

  arm_at_fix(plan, field, fixed)
  stays_put(plan, field, hour, fixed)
}

// An arm misses a typed step only by standing still from then until a breakdown is fixed.
pub proof fn only_breakdowns_stop_arms(plan: Farm, field: Field, hour: Size) {
  require ledger.missed_in(plan, field, hour) > 0
  claim any fixed in hour + 1..24 * farm.latest_day(plan) + 25 {
    ledger.is_fix(plan, field, fixed) and stands(plan, field, hour + 1, fixed)
  }

  spec fixed = next_fix(plan, field, hour + 1)
  prove ledger.is_fix(plan, field, fixed) and stands(plan, field, hour + 1, fixed) by {
    stands_until_fix(plan, field, hour + 1)
  }
}

spec fn stands(plan: Farm, field: Field, from: Int, to: Int) -> Bool {
  every hour in from..to { travel_in(plan, field, hour) == 0 }
}
