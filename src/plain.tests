// A slow, plain model of a field, to compare the program with. It moves the arm one step at a time
// and pours water where it is. It calls none of the program's code, so that a slip can't be in
// both.
//
// It counts in the program's units, so its answers are exact even at a tie or at the thirsty level.
import time { Date }
import ./farm { Farm, Field, Reading, Shift }

const hundredth = 24_000_000

// A field as an hour begins. `lost` is what it has lost since the first day began, `corrected`
// is what probes have added, and `missed` is the steps that its arm was too broken to take.
pub data Snapshot { arm: Int, held: List<Int>, lost: Int, corrected: Int, missed: Int }

// `moments` has an item for the start of each hour, and one for the end of the last.
pub data Model { capacities: List<Int>, thirsty_below: Int, moments: List<Snapshot> }

// The last one that's typed for this date or any before it, in hundredths of an inch.
pub fn crop_use_on(plan: Farm, date: Date) -> Int {
  latest = plan.crop_use.keys().filter(typed => typed <= date).max() else return 0
  plan.crop_use[latest].units
}

// For the soil and the well, a parked day is like an empty cell.
pub fn work_on(field: Field, date: Date) -> Shift? {
  shift = try field.shifts.get(date)
  if shift.speed == 0 { none } else { shift }
}

// The wedge whose reading this one follows on this date, and that reading.
pub fn reading_for(field: Field, date: Date, wedge: Int) -> (Int, Reading)? {
  readings = try field.readings.get(date)
  nearest = try readings.keys().min_by(probed => {
    (counterclockwise, clockwise) = ((wedge - probed + 36) % 36, (probed - wedge + 36) % 36)
    (min(counterclockwise, clockwise), counterclockwise)
  })

  (nearest, readings[nearest])
}

// An arm stood from when it had taken `steps` in `hour`, which was in `minute`, until the hour
// `fixed`.
pub data Stoppage { hour: Int, steps: Int, minute: Int, fixed: Int }

// The breakdowns that count, in order. For each, the arm is walked on from where it was last seen.
pub fn stoppages(plan: Farm, field: Field) -> List<Stoppage> {
  var found = List<Stoppage>(), since = 0, last_seen = field.first_bearing * 24
  for date in field.breakdowns.keys().sorted() {
    if date < plan.first_day { continue }
    seen = field.breakdowns[date].bearing * 24
    fixed = time.days_between(plan.first_day, date) * 24 + field.breakdowns[date].hour
    var arm = last_seen, stop: Stoppage? = none
    if arm == seen {
      stop = Stoppage { hour: since, steps: 0, minute: since * 60, fixed }
    }

    for hour in since..fixed {
      day = plan.first_day.plus_days(hour / 24) else panic("the tests' farms are in this century")
      shift = work_on(field, day) else continue
      if not (shift.from <= hour % 24 < shift.to) { continue }
      for steps in 1..=shift.speed {
        arm = (arm + 1) % 8640
        if arm == seen {
          stop = Stoppage { hour, steps, minute: hour * 60 + steps * 60 / shift.speed, fixed }
        }
      }
    }

    found.push(stop else continue)
    (since, last_seen) = (fixed, seen)
  }

  found
}

pub fn follow(plan: Farm, field: Field, day_count: Int) -> Model {
  capacities = field.capacities.map(inches => inches.units * hundredth)
  held = capacities.map(capacity => capacity * field.first_percent / 100)
  var now = Snapshot { arm: field.first_bearing * 24, held, lost: 0, corrected: 0, missed: 0 }
  var moments: List<Snapshot> = [now]
  stops = stoppages(plan, field)
  for day in 0..day_count {
    date = plan.first_day.plus_days(day) else panic("the tests' farms are in this century")
    rain = (plan.rain.get(date)?.units else 0) * hundredth
    crop_use = crop_use_on(plan, date) * hundredth
    followed = List.filled_by(36, i => reading_for(field, date, i))
    for hour in 0..24 {
      if work_on(field, date) is some(shift) and shift.from <= hour < shift.to {
        // An hour's gallons on one wedge, shared among the hour's steps.
        depth = field.flow * 60 * 100 * hundredth * 36 / 27_154 / field.acres / shift.speed
        this_hour = 24 * day + hour
        stop = stops.first_where(stop => stop.hour <= this_hour < stop.fixed)
        for step in 0..shift.speed {
          if stop is some(broken) and (broken.hour < this_hour or broken.steps <= step) {
            now.missed += 1
            continue
          }

          now.held[now.arm / 240] += depth
          now.arm = (now.arm + 1) % 8640
        }
      }

      for i, capacity in capacities {
        water = now.held[i] + (rain - crop_use) / 24
        if water > capacity { now.lost += water - capacity }
        now.held[i] = water.clamp(0, capacity)
      }

      balanced = copy now.held
      for i, capacity in capacities {
        if followed[i] is some((probed, reading)) and reading.hour == hour + 1 {
          inches = capacities[probed] / 100 * reading.percent - balanced[probed]
          now.held[i] = (balanced[i] + inches).clamp(0, capacity)
          now.corrected += now.held[i] - balanced[i]
        }
      }

      moments.push(now)
    }
  }

  Model { capacities, thirsty_below: field.thirsty_below, moments }
}

// In millionths.
fn Model.share_after(self, hour: Int, wedge: Int) -> Int {
  @moments[hour + 1].held[wedge] * 1_000_000 / @capacities[wedge]
}

// The first hour in `from..to` that leaves a wedge thirsty, and the driest wedge then.
pub fn Model.dry_spot(self, from: Int, to: Int) -> (Int, Int)? {
  for hour in from..to {
    last_reached_first = List.filled_by(36, i => (@moments[hour + 1].arm / 240 + 35 - i) % 36)
    driest = last_reached_first.sorted_by(wedge => @share_after(hour, wedge))[0]
    if @share_after(hour, driest) < @thirsty_below * 10_000 { return (hour, driest) }
  }

  none
}

pub fn Model.dry_spot_on(self, day: Int) -> (Int, Int)? { @dry_spot(24 * day, 24 * day + 24) }

pub fn Model.lost_on(self, day: Int) -> Int {
  @moments[24 * day + 24].lost - @moments[24 * day].lost
}

pub fn Model.corrected_on(self, day: Int) -> Int {
  @moments[24 * day + 24].corrected - @moments[24 * day].corrected
}

pub fn Model.lost_time_on(self, day: Int) -> Bool {
  @moments[24 * day + 24].missed > @moments[24 * day].missed
}

// How far below the thirsty level the wedges are as each hour ends, all added up.
pub fn Model.thirst(self, from_day: Int = 0) -> Int {
  var total = 0
  for moment in @moments[24 * from_day + 1..] {
    for i, held in moment.held {
      total += max(@capacities[i] * @thirsty_below - held * 100, 0)
    }
  }

  total
}

// As a whole percentage.
pub fn Model.lowest_on(self, day: Int) -> Int {
  var lowest = 100
  for hour in 24 * day..24 * day + 24 {
    for wedge in 0..36 { lowest = min(lowest, @share_after(hour, wedge) / 10_000) }
  }

  lowest
}

// The most gallons a minute that the pivots draw in any hour of the day.
pub fn peak_draw(plan: Farm, date: Date) -> Int {
  var gallons = [0; 24]
  for field in plan.fields {
    shift = work_on(field, date) else continue
    for hour in shift.from..shift.to { gallons[hour] += field.flow }
  }

  gallons.sorted()[23]
}

// The dates on which the field is thirsty, of the 14 from the day `today`.
pub fn thirsty_dates(plan: Farm, field: Field, today: Int = 0) -> List<Date> {
  model = follow(plan, field, today + 14)
  var dates = List<Date>()
  for day in today..today + 14 {
    date = plan.first_day.plus_days(day) else panic("the tests' farms are in this century")
    if model.lowest_on(day) < field.thirsty_below { dates.push(date) }
  }

  dates
}

// Each field's count of those, added up.
pub fn thirsty_field_days(plan: Farm, today: Int = 0) -> Int {
  plan.fields.sum(field => thirsty_dates(plan, field, today).size)
}

// How full the field's driest wedge is as the day begins, in millionths.
fn driest_at_midnight(plan: Farm, field: Field, day: Int) -> Int {
  model = follow(plan, field, day)
  List.filled_by(36, wedge => model.share_after(24 * day - 1, wedge)).sorted()[0]
}

// The farm once its fields have taken turns, at each midnight from the hour `from` until the day
// `end`.
pub fn taking_turns(typed: Farm, from: Int, end: Int) -> Farm {
  var plan = copy typed
  for day in 0..end {
    if 24 * day < from { continue }
    date = plan.first_day.plus_days(day) else panic("the tests' farms are in this century")
    order =
      List.filled_by(plan.fields.size, i => (driest_at_midnight(plan, plan.fields[i], day), i))
    for (_, i) in order.sorted() {
      has_room = peak_draw(plan, date) + plan.fields[i].flow <= plan.well
      if has_room and not plan.fields[i].shifts.has(date) {
        plan.fields[i].shifts[date] = Shift {
          speed: plan.fields[i].usual_speed,
          was_proposed: true,
        }
      }
    }
  }

  plan
}

// The farm with no accepted shift running from the hour `from` on, and how many shifts that
// changes.
pub fn without_accepted(before: Farm, from: Int) -> (Farm, Int) {
  var plan = copy before, count = 0
  for i, field in before.fields {
    for date, shift in field.shifts {
      midnight = 24 * (date.day_number() - before.first_day.day_number())
      hours = List.filled_by(shift.to - shift.from, n => shift.from + n)
      kept = hours.filter(hour => not shift.was_proposed or midnight + hour < from)
      if kept != hours { count += 1 }
      if kept.last() is some(last) {
        plan.fields[i].shifts[date] = Shift { ..shift, to: last + 1 }
      } else {
        _ = plan.fields[i].shifts.swap_remove(date)
      }
    }
  }

  (plan, count)
}

// The hours of this date that a turn takes, if it's under way and needs this many more. `others` is
// the farm without that turn.
pub fn hours_taken(others: Farm, field: Field, date: Date, needed: Int) -> List<Int> {
  if field.shifts.has(date) { return [] }
  var gallons = [Int(field.flow); 24]
  for other in others.fields {
    shift = work_on(other, date) else continue
    for hour in shift.from..shift.to { gallons[hour] += other.flow }
  }

  for length in reverse 1..min(needed, 24) + 1 {
    for from in 0..25 - length {
      if gallons[from..from + length].all(draw => draw <= others.well) {
        return List.filled_by(length, i => from + i)
      }
    }
  }

  []
}
