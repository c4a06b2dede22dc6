// Follows every field hour by hour from the first day, through what's typed for each day.
import ./arm { Travel, WedgeIndex, wedge_count }
import ./farm { Farm, Field, Hundredths, Inches, Shift, Weather }
import ./soil { Circle, Depth, Hour, Percent, Wedge }

const gallons_per_acre_inch = 27_154

// A field on one day. `end` is the field at midnight, `lowest` is how full its driest wedge got
// after any hour, and `lost` is the depth that was lost, added up over the wedges.
pub data FieldDay { end: Circle, lowest: Percent, lost: Int }

// `days` has an item for each day, from the first.
pub data Track { days: List<FieldDay> }

// `tracks` has an item for each field.
pub data Forecast { weather: List<Weather>, tracks: List<Track> }

// Hours are numbered from the start of the first day.
pub data DrySpot { hour: Int, wedge: WedgeIndex }

pub fn FieldDay.is_thirsty(self) -> Bool { @lowest < @end.thirsty_below }

fn depth(inches: Inches) -> Depth { inches.units * soil.units_per_hundredth }

// Rounds a depth to the nearest hundredth of an inch.
pub fn inches_of(units: Int) -> Hundredths {
  Hundredths.units((units + soil.units_per_hundredth / 2) / soil.units_per_hundredth)
}

// A pivot pumps the same gallons at any speed, so a slower arm puts on more.
pub fn depth_per_step(field: Field, travel: Travel) -> Int {
  if travel == 0 { return 0 }
  field.flow * 60 * wedge_count * soil.units_per_inch
    / (gallons_per_acre_inch * field.acres * travel)
}

// A day's rain and crop use are spread evenly over its hours.
pub fn hour_of(field: Field, weather: Weather, travel: Travel) -> Hour {
  Hour {
    rain: depth(weather.rain) / 24,
    crop_use: depth(weather.crop_use) / 24,
    travel,
    per_step: depth_per_step(field, travel),
  }
}

fn first_wedge(field: Field, index: WedgeIndex) -> Wedge {
  capacity = depth(field.capacities[index])
  Wedge { held: capacity / 100 * field.first_percent, capacity }
}

fn first_circle(field: Field) -> Circle {
  var wedges = [first_wedge(field, 0); wedge_count]
  for i in 1..wedge_count { wedges[i] = first_wedge(field, i) }
  Circle {
    arm: field.first_bearing * arm.steps_per_degree,
    wedges,
    thirsty_below: field.thirsty_below,
  }
}

// The steps that a shift has turned the arm by this hour.
spec fn steps_by(shift: Shift?, hour: Int) -> Int {
  if shift is some(work) { work.speed * max(min(hour, work.to) - work.from, 0) } else { 0 }
}

fn follow_day(field: Field, weather: Weather, start: Circle) -> FieldDay {
  claim result.end.arm
    == (start.arm + steps_by(field.shifts.get(weather.date), 24)) % arm.steps_per_turn

  shift = field.shifts.get(weather.date)
  var circle = start, lowest: Percent = 100, lost = 0
  for hour in 0..24 {
    invariant circle.arm == (start.arm + steps_by(shift, hour)) % arm.steps_per_turn

    lost += circle.pass_hour(hour_of(field, weather, farm.travel(shift, hour)))
    lowest = min(lowest, circle.lowest_percent())
  }

  FieldDay { end: circle, lowest, lost }
}

// Where the arm was left before this day.
spec fn last_stop(field: Field, days: [FieldDay], day: Int) -> Int {
  if days.get(day - 1) is some(before) {
    before.end.arm
  } else {
    field.first_bearing * arm.steps_per_degree
  }
}

fn follow(field: Field, weather: [Weather]) -> Track {
  // Each day, the arm goes on from where it stopped, however long it has been parked.
  claim result.days.size == weather.size
  claim every day in 0..weather.size {
    result.days[day].end.arm
      == (last_stop(field, result.days, day) + steps_by(field.shifts.get(weather[day].date), 24))
        % arm.steps_per_turn
  }

  var track = Track { days: [] }
  for day, today in weather {
    track.days.push(follow_day(field, today, track.start_of(field, day)))
  }

  track
}

// The field as the day begins.
pub fn Track.start_of(self, field: Field, day: Int) -> Circle {
  if day == 0 { first_circle(field) } else { @days[day - 1].end }
}

// The water that was lost in the first `day_count` days, as a depth over the whole field.
pub fn Track.inches_lost(self, day_count: Int) -> Hundredths {
  inches_of(@days[..day_count].sum(day => day.lost / wedge_count))
}

pub fn Forecast.new(farm: Farm, day_count: Size) -> Forecast {
  weather = farm.weather(day_count)
  Forecast { tracks: farm.fields.map(field => follow(field, weather)), weather }
}

pub fn Forecast.is_thirsty(self, day: Int) -> Bool {
  @tracks.any(track => track.days[day].is_thirsty())
}

// What's typed for a field in this hour.
pub fn Forecast.typed_hour(self, field: Field, hour: Int) -> Hour {
  weather = @weather[hour / 24]
  hour_of(field, weather, farm.travel(field.shifts.get(weather.date), hour % 24))
}

// The field at this position in the farm's list, as the hour begins.
pub fn Forecast.circle_at(self, farm: Farm, index: Size, hour: Int) -> Circle {
  field = farm.fields[index]
  var circle = @tracks[index].start_of(field, hour / 24)
  for earlier in hour / 24 * 24..hour { _ = circle.pass_hour(@typed_hour(field, earlier)) }
  circle
}

// Finds the first hour in `from..to` that leaves a wedge thirsty, and the driest wedge then.
pub fn Forecast.first_dry(self, farm: Farm, index: Size, from: Int, to: Int) -> DrySpot? {
  var circle = @circle_at(farm, index, from)
  for hour in from..to {
    _ = circle.pass_hour(@typed_hour(farm.fields[index], hour))
    if circle.lowest_percent() < circle.thirsty_below {
      return DrySpot { hour, wedge: circle.driest() }
    }
  }

  none
}
