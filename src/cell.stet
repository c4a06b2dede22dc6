// Every place where the grower can type: what it shows, and what typing there does to the farm.
import time { Date }
import zone { LocalTime }
import ./arm { WedgeIndex, wedge_count }
import ./farm {
  Acres, Bearing, Breakdown, Capacity, EndOfHour, Farm, Field, FirstDay, Flow, HourOfDay,
  Hundredths, Inches, Name, Reading, Shift, Speed,
}
import ./route { Route }
import ./soil { Percent }
import ./timeline

pub table Setting | title: Str            | hint: Str {
  label           | "Name"                | "The field's name, as the crew knows it. Type over it, or press Enter"
  acres           | "Acres"               | "The acres under the arm, from 1 to 9999"
  flow            | "Flow (gal/min)"      | "Gallons a minute that this pivot draws, from 1 to 99999"
  usual_speed     | "Usual speed (°/day)" | "Degrees a day for proposed turns, from 1 to 999"
  capacity        | "Soil holds (in)"     | "Inches that the soil holds for roots, 0.01 to 99.99. Sets every wedge"
  thirsty_below   | "Thirsty below (%)"   | "Plants go thirsty when the soil is less full than this, from 0 to 100"
  first_percent   | "First day: soil (%)" | "How full the soil was as the first day began, from 0 to 100"
  first_bearing   | "First day: arm (°)"  | "Where the arm stood as the first day began, 0 to 359 clockwise from north"
}

// A Size is a field's position in the farm's list.
pub type Cell =
  | rain(Date)
  | crop_use(Date)
  | shift(Size, Date)
  | first_day
  | well
  | setting(Size, Setting)
  | capacity(Size, WedgeIndex)
  | reading(Size, Date, WedgeIndex)
  | breakdown(Size, Date)

// What was typed doesn't suit the cell. Its hint says what would.
pub data Unsuitable {}

// The name that was typed is another field's.
pub data NameTaken {}

// She can't have seen anything at the time that was typed.
pub data StillToCome {}

// The arm was never at the bearing that was typed, in the time that a breakdown looks back over.
pub data NotReached { bearing: Bearing }

pub fn Cell.hint(self) -> Str {
  match self {
    :rain(_) => "Inches of rain, from 0 to 99.99, such as 0.5"
    :crop_use(_) => "Inches the crop uses a day, 0 to 99.99. It holds until you type another"
    :shift(_, _) => "Degrees a day (1 to 999), then any hours: 72, 72 6-18 or 72 6-. 0 parks it"
    :first_day => "The table's first day, such as 2027-05-01, in the years 2000 to 2099"
    :well => "Gallons a minute that the well supplies, from 1 to 99999"
    :setting(_, setting) => setting.hint
    :capacity(_, _) => "Inches that this wedge's soil holds for roots, from 0.01 to 99.99"
    :reading(_, _, _) =>
      "What the probe measured: 60 at 6 is 60% full (0 to 100) at 06:00 (1 to 24)"
    :breakdown(_, _) => "Where the arm stood: 250 at 6 is 250° (0 to 359), fixed at 06:00 (1 to 24)"
  }
}

// What the cell holds, as it would be typed.
pub fn Cell.text(self, farm: Farm) -> Text {
  match self {
    :rain(date) => farm.rain.get(date).map(inches => "{inches}") else ""
    :crop_use(date) => farm.crop_use.get(date).map(inches => "{inches}") else ""
    :shift(index, date) =>
      farm.fields[index].shifts.get(date).map(shift => shift_text(shift)) else ""
    :first_day => "{farm.first_day}"
    :well => "{farm.well}"
    :setting(index, setting) => setting.text(farm.fields[index])
    :capacity(index, wedge) => "{farm.fields[index].capacities[wedge]}"
    :reading(index, date, wedge) =>
      farm.fields[index].reading(date, wedge).map(seen => "{seen.percent} at {seen.hour}") else ""
    :breakdown(index, date) =>
      farm.fields[index].breakdowns.get(date).map(seen => "{seen.bearing} at {seen.hour}") else ""
  }
}

fn shift_text(shift: Shift) -> Text {
  if shift.is_all_day() { "{shift.speed}" } else { "{shift.speed} {shift.from}-{shift.to}" }
}

fn Setting.text(self, field: Field) -> Text {
  match self {
    :label => field.name
    :acres => "{field.acres}"
    :flow => "{field.flow}"
    :usual_speed => "{field.usual_speed}"
    :capacity => {
      (least, most) = field.capacity_range()
      if least == most { "{least}" } else { "{least} to {most}" }
    }
    :thirsty_below => "{field.thirsty_below}"
    :first_percent => "{field.first_percent}"
    :first_bearing => "{field.first_bearing}"
  }
}

// Typing nothing empties a cell of the table of days, or removes a reading or a breakdown. The
// other cells can't be empty.
pub fn Cell.enter(self, edit farm: Farm, typed: Str) {
  text = typed.trim()
  match self {
    :rain(date) => put(edit farm.rain, date, read_day_inches(text))
    :crop_use(date) => put(edit farm.crop_use, date, read_day_inches(text))
    :shift(index, date) => put(edit farm.fields[index].shifts, date, read_shift(text))
    :first_day => farm.first_day = suitable(FirstDay.of(suitable(Date.parse(text))))
    :well => farm.well = suitable(Flow.of(read_whole(text)))
    :setting(index, :label) if farm.is_name_taken(text, index) => fail NameTaken {}
    :setting(index, setting) => setting.enter(edit farm.fields[index], text)
    :capacity(index, wedge) => farm.fields[index].capacities[wedge] = read_capacity(text)
    :reading(index, date, wedge) =>
      put_reading(edit farm.fields[index], date, wedge, read_reading(text))
    :breakdown(index, date) => put(edit farm.fields[index].breakdowns, date, read_breakdown(text))
  }
}

// Fails if the cell holds something that she can't have seen. That's asked only as it's typed, so
// it doesn't hold of everything that's saved.
pub fn Cell.check_seen(self, farm: Farm, now: LocalTime) {
  match self {
    :reading(index, date, wedge) => {
      seen = farm.fields[index].reading(date, wedge) else return
      check_past(farm, date, seen.hour, now)
    }
    :breakdown(index, date) => {
      field = farm.fields[index]
      seen = field.breakdowns.get(date) else return
      check_past(farm, date, seen.hour, now)
      if not Route(farm, field).is_fix(farm.hour_of(date, seen.hour)) {
        fail NotReached { bearing: seen.bearing }
      }
    }
    else => {}
  }
}

fn check_past(farm: Farm, date: Date, hour: EndOfHour, now: LocalTime) {
  if farm.hour_of(date, hour) > timeline.hour_under_way(farm, now) { fail StillToCome {} }
}

fn Setting.enter(self, edit field: Field, text: Str) {
  match self {
    :label => field.name = suitable(Name.of(text))
    :acres => field.acres = suitable(Acres.of(read_whole(text)))
    :flow => field.flow = suitable(Flow.of(read_whole(text)))
    :usual_speed => field.usual_speed = suitable(Speed.of(read_whole(text)))
    :capacity => field.capacities = [read_capacity(text); wedge_count]
    :thirsty_below => field.thirsty_below = suitable(Percent.of(read_whole(text)))
    :first_percent => field.first_percent = suitable(Percent.of(read_whole(text)))
    :first_bearing => field.first_bearing = suitable(Bearing.of(read_whole(text)))
  }
}

fn put<K: Key + Plain, T: Owned>(edit column: Map<K, T>, key: K, take entry: T?) {
  match take entry {
    some(value) => column[key] = value
    none => column.retain((other, _) => other != key)
  }
}

fn put_reading(edit field: Field, date: Date, wedge: WedgeIndex, reading: Reading?) {
  edit of_day = field.readings.get_or_insert(date, Map())
  put(edit of_day, wedge, reading)
  if of_day.is_empty() { put(edit field.readings, date, none) }
}

fn suitable<T: Owned>(take value: T?) -> T { value else fail Unsuitable {} }

fn read_whole(text: Str) -> Int { suitable(text.to_int()) }

fn read_inches(text: Str) -> Inches { suitable(Inches.of(suitable(Hundredths.read(text)))) }

fn read_day_inches(text: Str) -> Inches? {
  if text.is_empty() { none } else { read_inches(text) }
}

fn read_capacity(text: Str) -> Capacity { suitable(Capacity.of(read_inches(text))) }

fn read_hour(text: Str, if_missing: HourOfDay) -> HourOfDay {
  if text.is_blank() { if_missing } else { suitable(HourOfDay.of(read_whole(text.trim()))) }
}

fn read_shift(text: Str) -> Shift? {
  if text.is_empty() { return none }
  if text == "0" { return Shift { speed: 0 } }
  (number, rest) = text.cut(' ')
  speed = suitable(Speed.of(read_whole(number)))
  hours = rest else return Shift { speed }
  (start, some(stop)) = hours.cut('-') else fail Unsuitable {}
  (from, to) = (read_hour(start, 0), read_hour(stop, 24))
  if from >= to { fail Unsuitable {} }
  Shift { speed, from, to }
}

// Reads a number and an hour, as in "60 at 6".
fn read_seen(text: Str) -> (Int, EndOfHour)? {
  if text.is_empty() { return none }
  [number, "at", hour] = text.words().list() else fail Unsuitable {}
  (read_whole(number), suitable(EndOfHour.of(read_whole(hour))))
}

fn read_reading(text: Str) -> Reading? {
  (number, hour) = try read_seen(text)
  Reading { percent: suitable(Percent.of(number)), hour }
}

fn read_breakdown(text: Str) -> Breakdown? {
  (number, hour) = try read_seen(text)
  Breakdown { bearing: suitable(Bearing.of(number)), hour }
}
