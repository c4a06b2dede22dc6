// What each wedge should hold at every hour of the season, worked out from only what was typed.
//
// None of this runs. The forecast is proved to agree with it. Hours are numbered from the start of
// the first day, and depths are in soil's units.
import time { Date }
import ./arm { Position, Travel, WedgeIndex, steps_per_turn, wedge_count }
import ./farm { Bearing, Farm, Field, Inches, Reading, calendar_date, crop_use_on, rain_on }
import ./soil { Circle, Probe, units_per_hundredth, units_per_inch }

// The steps that are typed for this hour.
pub spec fn speed_in(plan: Farm, field: Field, hour: Int) -> Travel {
  shift = field.shifts.get(calendar_date(plan, hour / 24)) else return 0
  if shift.from <= hour % 24 < shift.to { shift.speed } else { 0 }
}

pub spec fn steps_typed(plan: Farm, field: Field, from: Int, to: Int) -> Int {
  range_list(from, to).sum(hour => speed_in(plan, field, hour))
}

// Where she says that the arm was as this hour began, if she does.
pub spec fn seen_at(plan: Farm, field: Field, hour: Int) -> Bearing? {
  if hour <= 0 { return field.first_bearing }
  if (hour - 1) / 24 > farm.latest_day(plan) { return none }
  breakdown = field.breakdowns.get(calendar_date(plan, (hour - 1) / 24)) else return none
  if breakdown.hour == (hour - 1) % 24 + 1 { breakdown.bearing } else { none }
}

// Whether no breakdown is fixed after this hour begins.
pub spec fn is_all_fixed(plan: Farm, field: Field, hour: Int) -> Bool {
  every later: Int { later <= hour or seen_at(plan, field, later) is none }
}

// Where the arm is seen as this hour begins, in steps. It's asked only of hours when it is seen.
pub spec fn position_seen(plan: Farm, field: Field, hour: Int) -> Int {
  (seen_at(plan, field, hour) else 0) * arm.steps_per_degree
}

// How far the shifts between two such hours would take the arm past where it's seen at the second,
// since it first got there. It's negative if they wouldn't get it there.
pub spec fn steps_beyond(plan: Farm, field: Field, from: Int, to: Int) -> Int {
  steps_typed(plan, field, from, to)
    - (position_seen(plan, field, to) - position_seen(plan, field, from)).floor_mod(steps_per_turn)
}

// The latest hour up to this one that begins as a breakdown that counts is fixed, or else 0.
pub spec fn last_fix(plan: Farm, field: Field, hour: Int) -> Int {
  claim 0 <= result <= max(hour, 0) and seen_at(plan, field, result) is not none

  if hour <= 0 { return 0 }
  before = last_fix(plan, field, hour - 1)
  counts = seen_at(plan, field, hour) is not none and steps_beyond(plan, field, before, hour) >= 0
  if counts { hour } else { before }
}

pub spec fn is_fix(plan: Farm, field: Field, hour: Int) -> Bool {
  hour > 0 and last_fix(plan, field, hour) == hour
}

// The steps that are typed from when the arm last reached a breakdown's bearing until its fix.
pub spec fn overshoot(plan: Farm, field: Field, fixed: Int) -> Int {
  steps_beyond(plan, field, last_fix(plan, field, fixed - 1), fixed) % steps_per_turn
}

// How many of the steps that are typed before this hour the arm hasn't taken, because of a
// breakdown that's fixed then or later.
pub spec fn steps_behind(plan: Farm, field: Field, hour: Int) -> Int {
  claim result >= 0
  decreases 24 * farm.latest_day(plan) + 25 - hour

  if hour > 24 * farm.latest_day(plan) + 24 { return 0 }
  if is_fix(plan, field, hour) { return overshoot(plan, field, hour) }
  max(steps_behind(plan, field, hour + 1) - speed_in(plan, field, hour), 0)
}

// The steps that are typed for this hour, but that a breakdown keeps the arm from taking.
pub spec fn missed_in(plan: Farm, field: Field, hour: Int) -> Travel {
  min(steps_behind(plan, field, hour + 1), speed_in(plan, field, hour))
}

pub spec fn steps_missed(plan: Farm, field: Field, from: Int, to: Int) -> Int {
  range_list(from, to).sum(hour => missed_in(plan, field, hour))
}

// The steps that the arm turns in this hour.
pub spec fn travel_in(plan: Farm, field: Field, hour: Int) -> Travel {
  speed_in(plan, field, hour) - missed_in(plan, field, hour)
}

// Where the arm is as this hour begins.
pub spec fn arm_at(plan: Farm, field: Field, hour: Int) -> Int {
  claim 0 <= result < steps_per_turn

  if hour <= 0 { return field.first_bearing * arm.steps_per_degree }
  (arm_at(plan, field, hour - 1) + travel_in(plan, field, hour - 1)) % steps_per_turn
}

// An hour's gallons are shared among its steps, and an inch on an acre is 27,154 gallons.
pub spec fn step_depth(field: Field, travel: Travel) -> Int {
  if travel == 0 { return 0 }
  field.flow * 60 * wedge_count * units_per_inch / (27_154 * field.acres * travel)
}

pub spec fn irrigation_in(plan: Farm, field: Field, wedge: Int, hour: Int) -> Int {
  arm.steps_counted(wedge, arm_at(plan, field, hour), travel_in(plan, field, hour))
    * step_depth(field, speed_in(plan, field, hour))
}

// An hour's share of a day's rain or crop use.
pub spec fn hourly(inches: Inches) -> Int { inches.units * (units_per_hundredth / 24) }

// The hour's rain and irrigation, less what the crop wants.
pub spec fn change_in(plan: Farm, field: Field, wedge: Int, hour: Int) -> Int {
  hourly(rain_on(plan, hour / 24))
    + irrigation_in(plan, field, wedge, hour)
    - hourly(crop_use_on(plan, hour / 24))
}

pub spec fn capacity(field: Field, wedge: WedgeIndex) -> Int {
  field.capacities[wedge].units * units_per_hundredth
}

// The first wedge with a reading that's met going outward from this one, beginning `distance`
// wedges away and looking counterclockwise first.
pub spec fn nearest_read(
  readings: Map<WedgeIndex, Reading>,
  wedge: WedgeIndex,
  distance: Size,
) -> WedgeIndex? {
  claim if result is some(found) { readings.has(found) }
  decreases wedge_count - distance

  if distance > wedge_count / 2 { return none }
  behind = (wedge + wedge_count - distance) % wedge_count
  ahead = (wedge + distance) % wedge_count
  if readings.has(behind) { return behind }
  if readings.has(ahead) { return ahead }
  nearest_read(readings, wedge, distance + 1)
}

// The reading that the wedge follows when the clock strikes `hour` on this date.
pub spec fn probe_at(field: Field, wedge: WedgeIndex, date: Date, hour: Int) -> Probe? {
  readings = field.readings.get(date) else return none
  probed = nearest_read(readings, wedge, 0) else return none
  if readings[probed].hour != hour { return none }
  Probe { wedge: probed, percent: readings[probed].percent }
}

// The reading that the wedge follows as this hour ends.
pub spec fn probe_in(plan: Farm, field: Field, wedge: WedgeIndex, hour: Int) -> Probe? {
  probe_at(field, wedge, calendar_date(plan, hour / 24), hour % 24 + 1)
}

// What the wedge holds once this hour's water is balanced, before any reading.
pub spec fn balanced_in(plan: Farm, field: Field, wedge: WedgeIndex, hour: Int) -> Int {
  claim 0 <= result <= capacity(field, wedge)
  decreases (hour, 1)

  water = held_at(plan, field, wedge, hour) + change_in(plan, field, wedge, hour)
  min(max(water, 0), capacity(field, wedge))
}

// What the wedge holds as this hour begins.
pub spec fn held_at(plan: Farm, field: Field, wedge: WedgeIndex, hour: Int) -> Int {
  claim 0 <= result <= capacity(field, wedge)
  decreases (hour, 0)

  if hour <= 0 { return capacity(field, wedge) * field.first_percent / 100 }
  water = balanced_in(plan, field, wedge, hour - 1)
  probe = probe_in(plan, field, wedge, hour - 1) else return water
  found = capacity(field, probe.wedge) * probe.percent / 100
  expected = balanced_in(plan, field, probe.wedge, hour - 1)
  min(max(water + found - expected, 0), capacity(field, wedge))
}

// What a reading adds to the wedge as this hour ends.
pub spec fn correction_in(plan: Farm, field: Field, wedge: WedgeIndex, hour: Int) -> Int {
  held_at(plan, field, wedge, hour + 1) - balanced_in(plan, field, wedge, hour)
}

// The depth that readings add in the hours `from..to`, added up over the wedges.
pub spec fn corrected_in(plan: Farm, field: Field, from: Int, to: Int) -> Int {
  range_list(from, to).sum(hour => corrected_in_hour(plan, field, hour))
}

pub spec fn corrected_in_hour(plan: Farm, field: Field, hour: Int) -> Int {
  range_list(0, wedge_count).sum(wedge => correction_in(plan, field, wedge, hour))
}

// What the wedge can't hold in this hour.
pub spec fn overflow_in(plan: Farm, field: Field, wedge: WedgeIndex, hour: Int) -> Int {
  water = held_at(plan, field, wedge, hour) + change_in(plan, field, wedge, hour)
  max(water - capacity(field, wedge), 0)
}

// The depth that's lost in the hours `from..to`, added up over the wedges.
pub spec fn lost_in(plan: Farm, field: Field, from: Int, to: Int) -> Int {
  range_list(from, to).sum(hour => lost_in_hour(plan, field, hour))
}

pub spec fn lost_in_hour(plan: Farm, field: Field, hour: Int) -> Int {
  range_list(0, wedge_count).sum(wedge => overflow_in(plan, field, wedge, hour))
}

// Whether the wedge is less than `level` percent full as this hour begins.
pub spec fn is_below(plan: Farm, field: Field, wedge: WedgeIndex, hour: Int, level: Int) -> Bool {
  held_at(plan, field, wedge, hour) * 100 < capacity(field, wedge) * level
}

// Whether this hour leaves some wedge less than `level` percent full.
pub spec fn ends_below(plan: Farm, field: Field, hour: Int, level: Int) -> Bool {
  any wedge in 0..wedge_count { is_below(plan, field, wedge, hour + 1, level) }
}

pub spec fn ends_thirsty(plan: Farm, field: Field, hour: Int) -> Bool {
  ends_below(plan, field, hour, field.thirsty_below)
}

pub spec fn is_thirsty_day(plan: Farm, field: Field, day: Int) -> Bool {
  any hour in 24 * day..24 * day + 24 { ends_thirsty(plan, field, hour) }
}

// Each field's thirsty days in `from..to`, added up. A day with two thirsty fields counts twice.
pub spec fn thirsty_field_days(plan: Farm, from: Int, to: Int) -> Int {
  plan.fields.sum(field => range_list(from, to).count(day => is_thirsty_day(plan, field, day)))
}

// How full the wedge is as this hour begins.
pub spec fn millionths_at(plan: Farm, field: Field, wedge: WedgeIndex, hour: Int) -> Int {
  held_at(plan, field, wedge, hour) * 1_000_000 / capacity(field, wedge)
}

// Whether no wedge is drier as this hour begins, and the arm reaches none that's as dry any later.
pub spec fn is_driest(plan: Farm, field: Field, wedge: WedgeIndex, hour: Int) -> Bool {
  position = arm_at(plan, field, hour)
  every other in 0..wedge_count {
    millionths_at(plan, field, wedge, hour) < millionths_at(plan, field, other, hour)
      or (millionths_at(plan, field, wedge, hour) == millionths_at(plan, field, other, hour)
        and arm.wedges_ahead(position, wedge) >= arm.wedges_ahead(position, other))
  }
}

// Whether `circle` is the field as this hour begins.
pub spec fn is_at(circle: Circle, plan: Farm, field: Field, hour: Int) -> Bool {
  circle.arm == arm_at(plan, field, hour)
    and circle.thirsty_below == field.thirsty_below
    and every i in 0..wedge_count {
      circle.wedges[i].held == held_at(plan, field, i, hour)
        and circle.wedges[i].capacity == capacity(field, i)
    }
}

// In an hour that leaves any wedge thirsty, the one that's named as driest is thirsty itself.
pub proof fn driest_is_thirsty(
  circle: Circle,
  plan: Farm,
  field: Field,
  hour: Int,
  wedge: WedgeIndex,
) {
  require is_at(circle, plan, field, hour + 1) and soil.is_driest(circle, wedge)
  require ends_thirsty(plan, field, hour)
  claim is_driest(plan, field, wedge, hour + 1)
  claim is_below(plan, field, wedge, hour + 1, field.thirsty_below)

  prove every i in 0..wedge_count {
    is_below(plan, field, i, hour + 1, field.thirsty_below)
      == (millionths_at(plan, field, i, hour + 1) < field.thirsty_below * 10_000)
  }
}
