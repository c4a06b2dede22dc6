// All that the grower types: her well, her fields and the table of days.
import json { Json }
import time { Date }
import unicode
import ./arm { Travel, WedgeIndex, wedge_count }
import ./soil { Percent }

pub type Hundredths = Decimal(2)

// These ranges are far wider than any farm's, and are there to catch slips of the finger.
pub type Inches = Hundredths where 0 <= it <= 99.99
pub type Capacity = Inches where it > 0
pub type Acres = Int where 1 <= it <= 9999
pub type Flow = Int where 1 <= it <= 99_999  // Gallons a minute.
pub type Speed = Int where 1 <= it <= 999    // Degrees a day.
pub type Bearing = Int where 0 <= it < 360
pub type FirstDay = Date where 2000 <= it.year <= 2099
pub type Name = Text where not it.is_blank() and not it.chars.any(char => char.is_unsafe_to_print())

pub type HourOfDay = Int where 0 <= it <= 24

pub type SpeedOrZero = Int where 0 <= it <= 999

// One arm's work on one day. It runs from the start of the hour `from` to the start of `to`. A
// speed of 0 parks it, and is always for the whole day.
pub data Shift {
  speed: SpeedOrZero,
  from: HourOfDay = 0,
  to: HourOfDay = 24,
  // It came from a proposal, and she hasn't typed over it. Only she parks an arm.
  was_proposed: Bool = false,
} where from < to and (speed > 0 or (to - from == 24 and not was_proposed))

// A time of day, from 01:00 to the midnight that ends the day.
pub type EndOfHour = Int where 1 <= it <= 24

// How full a probe found a wedge, and when.
pub data Reading { percent: Percent, hour: EndOfHour }

// Where an arm stood, and when it was fixed.
pub data Breakdown { bearing: Bearing, hour: EndOfHour }

// The defaults are those of a quarter-section pivot on loam.
pub data Field {
  name: Name,
  acres: Acres = 120,
  flow: Flow = 500,
  usual_speed: Speed = 72,
  first_bearing: Bearing = 0,
  first_percent: Percent = 80,
  thirsty_below: Percent = 50,
  capacities: [Capacity; wedge_count] = [5.00; wedge_count],
  shifts: Map<Date, Shift> = Map(),
  readings: Map<Date, Map<WedgeIndex, Reading>> = Map(),
  breakdowns: Map<Date, Breakdown> = Map(),
}

pub data Farm {
  first_day: FirstDay,
  well: Flow = 1000,
  fields: List<Field> = [],
  rain: Map<Date, Inches> = Map(),
  crop_use: Map<Date, Inches> = Map(),
}

pub Farm is Json { is_saved = true }

pub data Weather { date: Date, rain: Inches, crop_use: Inches }

pub fn Shift.is_parked(self) -> Bool { @speed == 0 }

pub fn Shift.covers(self, hour: Int) -> Bool { not @is_parked() and @from <= hour < @to }

pub fn Shift.is_all_day(self) -> Bool { @from == 0 and @to == 24 }

// The steps that the arm turns in this hour, unless it's broken down.
pub fn travel(shift: Shift?, hour: Int) -> Travel {
  if shift is some(work) and work.covers(hour) { work.speed } else { 0 }
}

pub fn Field.is_running(self, date: Date, hour: Int) -> Bool {
  @shifts.get(date) is some(shift) and shift.covers(hour)
}

// Whether `after` is `before` with its accepted shifts cleared from this hour of `today` on.
pub spec fn is_cleared(after: Field, before: Field, today: Date, hour: Int) -> Bool {
  identical(after, Field { ..before, shifts: after.shifts }) and every date: Date {
    after.shifts.get(date) == left_of(before.shifts.get(date), date, today, hour)
  }
}

spec fn left_of(cell: Shift?, date: Date, today: Date, hour: Int) -> Shift? {
  shift = try cell
  if not shift.was_proposed or date < today { return shift }
  if date > today or shift.from >= hour { return none }
  Shift { ..shift, to: min(shift.to, hour) }
}

// Clears the accepted shifts from this hour of `today` on, and returns how many it changed. One
// that has begun keeps its earlier hours, since their water is on the field.
fn Field.clear_accepted(edit self, today: Date, hour: HourOfDay) -> Int {
  claim is_cleared(self, old self, today, hour)
  claim result >= 0 and (result == 0) == (@shifts == old @shifts)
  claim if result == 0 { identical(self, old self) }

  shift_count = @shifts.size
  @shifts.retain((date, shift) => not shift.was_proposed or (date, shift.from) < (today, hour))
  removed = shift_count - @shifts.size

  edit begun = @shifts.get(today) else return removed
  if not begun.was_proposed or begun.to <= hour { return removed }
  begun.to = hour
  removed + 1
}

// The same, in every field.
pub fn Farm.clear_accepted(edit self, today: Date, hour: HourOfDay) -> Int {
  claim identical(self, Farm { ..old self, fields: @fields }) and @fields.size == old @fields.size
  claim every i, field in old @fields { is_cleared(@fields[i], field, today, hour) }
  claim if result == 0 { identical(self, old self) } else { self != old self }

  var count = 0
  for edit field in @fields { count += field.clear_accepted(today, hour) }
  count
}

pub fn Field.reading(self, date: Date, wedge: WedgeIndex) -> Reading? {
  of_day = try @readings.get(date)
  of_day.get(wedge)
}

// What the wedges with the poorest and the best soil can hold.
pub fn Field.capacity_range(self) -> (Capacity, Capacity) {
  sorted = @capacities.sorted()
  (sorted[0], sorted[wedge_count - 1])
}

// Whether no two fields have the same name, ignoring case. A farm that was saved by an earlier
// version may not be like this.
pub spec fn names_differ(farm: Farm) -> Bool {
  every i, field in farm.fields {
    every j, other in farm.fields {
      i == j or unicode.name_key(field.name) != unicode.name_key(other.name)
    }
  }
}

// Whether a field at any other position has this name, ignoring case.
pub fn Farm.is_name_taken(self, name: Str, own_index: Size) -> Bool {
  claim result == any i, field in @fields {
    i != own_index and unicode.name_key(field.name) == unicode.name_key(name)
  }

  key = unicode.name_key(name)
  for i, field in @fields {
    if i != own_index and unicode.name_key(field.name) == key { return true }
  }

  false
}

// Days are numbered from 0, which is the first day.
pub fn Farm.date_of(self, day: Int) -> Date {
  claim result == calendar_date(self, day)

  @first_day.plus_days(day) else panic("the table never reaches the year 10000")
}

pub fn Farm.day_of(self, date: Date) -> Int { time.days_between(@first_day, date) }

// The number of the hour that begins at this time. Hours count from the start of the first day.
pub fn Farm.hour_of(self, date: Date, hour: HourOfDay) -> Int { @day_of(date) * 24 + hour }

pub spec fn calendar_date(farm: Farm, day: Int) -> Date {
  time.date_of_epoch_day(time.epoch_day(farm.first_day) + day)
}

// A day with no rain typed is dry.
pub spec fn rain_on(farm: Farm, day: Int) -> Inches {
  farm.rain.get(calendar_date(farm, day)) else 0
}

// The number of the earliest day that has a date, which is in the year 0.
spec fn earliest_day(farm: Farm) -> Int {
  time.epoch_day(Date { year: 0, month: 1, day: 1 }) - time.epoch_day(farm.first_day)
}

// The number of the latest one, which is in the year 9999.
pub spec fn latest_day(farm: Farm) -> Int {
  time.epoch_day(Date { year: 9999, month: 12, day: 31 }) - time.epoch_day(farm.first_day)
}

// A day with no crop use typed is like the day before, even if that's not in the table.
pub spec fn crop_use_on(farm: Farm, day: Int) -> Inches {
  decreases day - earliest_day(farm) + 1

  if day < earliest_day(farm) { return 0 }
  farm.crop_use.get(calendar_date(farm, day)) else crop_use_on(farm, day - 1)
}

pub spec fn weather_on(farm: Farm, day: Int) -> Weather {
  Weather {
    date: calendar_date(farm, day),
    rain: rain_on(farm, day),
    crop_use: crop_use_on(farm, day),
  }
}

// The crop use that holds as the table begins, which is the last one typed before its first day.
fn Farm.earlier_crop_use(self) -> Inches {
  claim result == crop_use_on(self, -1)

  var latest: Int? = none, crop_use: Inches = 0
  for date, inches in @crop_use {
    invariant if latest is some(found) {
      earliest_day(self) <= found < 0 and @crop_use.get(calendar_date(self, found)) == crop_use
    } else {
      crop_use == 0
    }

    invariant every typed, _ in @crop_use {
      _rest.has(typed) or @day_of(typed) >= 0 or (latest is some(found) and @day_of(typed) <= found)
    }

    day = @day_of(date)
    if day < 0 and (latest is not some(found) or day > found) { (latest, crop_use) = (day, inches) }
  }

  proof use_holds(self, latest else earliest_day(self) - 1, -1)
  crop_use
}

proof fn use_holds(farm: Farm, from: Int, to: Int) {
  require earliest_day(farm) - 1 <= from <= to < 0
  require every typed, _ in farm.crop_use { not (from < farm.day_of(typed) <= to) }
  claim crop_use_on(farm, to) == crop_use_on(farm, from)
  decreases to - from

  if from < to { use_holds(farm, from, to - 1) }
}

pub fn Farm.weather(self, day_count: Size) -> List<Weather> {
  claim result.size == day_count
  claim every day, found in result { found == weather_on(self, day) }

  var days = List<Weather>(), crop_use = @earlier_crop_use()
  for day in 0..day_count {
    invariant crop_use == crop_use_on(self, day - 1)

    date = @date_of(day)
    if @crop_use.get(date) is some(typed) { crop_use = typed }
    days.push(Weather { date, rain: @rain.get(date) else 0, crop_use })
  }

  days
}

pub spec fn runs(field: Field, date: Date, hour: Int) -> Bool {
  field.shifts.get(date) is some(shift) and shift.speed > 0 and shift.from <= hour < shift.to
}

pub spec fn gallons_a_minute(farm: Farm, date: Date, hour: Int) -> Int {
  farm.fields.sum(field => if runs(field, date, hour) { field.flow } else { 0 })
}

// What the running pivots ask of the well in this hour.
pub fn Farm.draw(self, date: Date, hour: Int) -> Int {
  claim result == gallons_a_minute(self, date, hour)

  @fields.sum(field => if field.is_running(date, hour) { Int(field.flow) } else { 0 })
}

// The most that they ask in any hour of the day.
pub fn Farm.peak_draw(self, date: Date) -> Int {
  claim every hour in 0..24 { gallons_a_minute(self, date, hour) <= result }
  claim any hour in 0..24 { gallons_a_minute(self, date, hour) == result }

  var peak = @draw(date, 0)
  for hour in 1..24 { peak = max(peak, @draw(date, hour)) }
  peak
}
