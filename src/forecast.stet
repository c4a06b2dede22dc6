// Follows every field hour by hour from the first day, through what's typed for each day.
import ./arm { Travel, WedgeIndex, wedge_count }
import ./farm { Farm, Field, Hundredths, Inches, Shift, Weather }
import ./ledger
import ./probes
import ./route { Route }
import ./soil { Circle, Depth, Hour, Percent, Tally, Wedge }

const gallons_per_acre_inch = 27_154

// A field on one day. `end` is the field at midnight, `lowest` is how full its driest wedge got
// after any hour. `lost` is the depth that was lost and `corrected` is the depth that probes added,
// each added up over the wedges.
pub data FieldDay { end: Circle, lowest: Percent, lost: Int, corrected: Int }

// `days` has an item for each day, from the first.
pub data Track { route: Route, days: List<FieldDay> }

// `tracks` has an item for each field.
pub data Forecast { weather: List<Weather>, tracks: List<Track> }

// Hours are numbered from the start of the first day. `share` is how full the wedge is as that hour
// ends, in millionths.
pub data DrySpot { hour: Int, wedge: WedgeIndex, share: Int }

pub fn FieldDay.is_thirsty(self) -> Bool {
  // A day is marked exactly when one of its hours leaves a wedge thirsty.
  claim every plan: Farm, field: Field, day: Size {
    if is_day(self, plan, field, day) { result == ledger.is_thirsty_day(plan, field, day) }
  }

  @lowest < @end.thirsty_below
}

fn depth(inches: Inches) -> Depth { inches.units * soil.units_per_hundredth }

// Rounds a depth to the nearest hundredth of an inch.
pub fn inches_of(units: Int) -> Hundredths {
  Hundredths.units((units + units.sign() * soil.units_per_hundredth / 2) / soil.units_per_hundredth)
}

// A pivot pumps the same gallons at any speed, so a slower arm puts on more.
pub fn depth_per_step(field: Field, travel: Travel) -> Int {
  claim result == ledger.step_depth(field, travel)

  if travel == 0 { return 0 }
  field.flow * 60 * wedge_count * soil.units_per_inch
    / (gallons_per_acre_inch * field.acres * travel)
}

// A day's rain and crop use are spread evenly over its hours. An arm that breaks down partway
// through one has pumped only for the steps that it took.
fn happening_in(field: Field, route: Route, weather: Weather, shift: Shift?, hour: Size) -> Hour {
  claim every plan: Farm {
    if route.follows(plan, field)
        and weather == farm.weather_on(plan, hour / 24)
        and shift == field.shifts.get(weather.date) {
      is_hour(result, plan, field, hour)
    }
  }

  Hour {
    rain: depth(weather.rain) / 24,
    crop_use: depth(weather.crop_use) / 24,
    travel: route.travel(shift, hour),
    per_step: depth_per_step(field, farm.travel(shift, hour % 24)),
    probes: probes.at(field, weather.date, hour % 24 + 1),
  }
}

// Whether `typed` is what happens to the field in this hour of the season.
pub spec fn is_hour(typed: Hour, plan: Farm, field: Field, hour: Int) -> Bool {
  typed.rain == ledger.hourly(farm.rain_on(plan, hour / 24))
    and typed.crop_use == ledger.hourly(farm.crop_use_on(plan, hour / 24))
    and typed.travel == ledger.travel_in(plan, field, hour)
    and typed.per_step == ledger.step_depth(field, ledger.speed_in(plan, field, hour))
    and every i: WedgeIndex { typed.probes.get(i) == ledger.probe_in(plan, field, i, hour) }
}

// Takes the field through an hour of the season. The last three arguments say which hour of the
// ledger it is, and cost nothing when the program runs.
fn advance(
  edit circle: Circle,
  typed: Hour,
  plan: ProofOnly<Farm>,
  field: ProofOnly<Field>,
  hour: ProofOnly<Int>,
) -> Tally {
  proved require hour >= 0
    and is_hour(typed, plan, field, hour)
    and ledger.is_at(circle, plan, field, hour)
  claim ledger.is_at(circle, plan, field, hour + 1)
  claim result.lost == ledger.lost_in_hour(plan, field, hour)
  claim result.corrected == ledger.corrected_in_hour(plan, field, hour)

  circle.pass_hour(typed)
}

fn first_wedge(field: Field, index: WedgeIndex) -> Wedge {
  capacity = depth(field.capacities[index])
  Wedge { held: capacity / 100 * field.first_percent, capacity }
}

fn first_circle(field: Field) -> Circle {
  claim every plan: Farm { ledger.is_at(result, plan, field, 0) }

  var wedges = [first_wedge(field, 0); wedge_count]
  for i in 1..wedge_count { wedges[i] = first_wedge(field, i) }
  Circle {
    arm: field.first_bearing * arm.steps_per_degree,
    wedges,
    thirsty_below: field.thirsty_below,
  }
}

// Whether `found` is the ledger's account of this day.
pub spec fn is_day(found: FieldDay, plan: Farm, field: Field, day: Int) -> Bool {
  ledger.is_at(found.end, plan, field, 24 * day + 24)
    and found.lost == ledger.lost_in(plan, field, 24 * day, 24 * day + 24)
    and found.corrected == ledger.corrected_in(plan, field, 24 * day, 24 * day + 24)
    and every level: Percent {
      (found.lowest < level)
        == any hour in 24 * day..24 * day + 24 { ledger.ends_below(plan, field, hour, level) }
    }
}

fn follow_day(
  plan: Farm,
  field: Field,
  route: Route,
  day: Size,
  weather: Weather,
  start: Circle,
) -> FieldDay {
  proved require weather == farm.weather_on(plan, day)
    and route.follows(plan, field)
    and ledger.is_at(start, plan, field, 24 * day)
  claim is_day(result, plan, field, day)

  shift = field.shifts.get(weather.date)
  var circle = start, lowest: Percent = 100, lost = 0, corrected = 0
  for hour in 0..24 {
    // The circle and the day's totals keep step with the ledger.
    invariant ledger.is_at(circle, plan, field, 24 * day + hour)
    invariant lost == ledger.lost_in(plan, field, 24 * day, 24 * day + hour)
    invariant corrected == ledger.corrected_in(plan, field, 24 * day, 24 * day + hour)
    invariant every level: Percent {
      (lowest < level)
        == any done in 24 * day..24 * day + hour { ledger.ends_below(plan, field, done, level) }
    }

    typed = happening_in(field, route, weather, shift, 24 * day + hour)
    tally =
      advance(edit circle, typed, proof_only(plan), proof_only(field), proof_only(24 * day + hour))
    lost += tally.lost
    corrected += tally.corrected
    lowest = min(lowest, circle.lowest_percent())
  }

  FieldDay { end: circle, lowest, lost, corrected }
}

fn follow(plan: Farm, field: Field, weather: [Weather]) -> Track {
  proved require every day, today in weather { today == farm.weather_on(plan, day) }
  claim result.route.follows(plan, field)
  claim every day, found in result.days { is_day(found, plan, field, day) }
  claim result.days.size == weather.size

  var track = Track { route: Route(plan, field), days: [] }
  for day, today in weather {
    track.days.push(follow_day(plan, field, track.route, day, today, track.start_of(field, day)))
  }

  track
}

pub fn Track.new(plan: Farm, field: Field, day_count: Size) -> Track {
  follow(plan, field, plan.weather(day_count))
}

// The field as the day begins.
pub fn Track.start_of(self, field: Field, day: Int) -> Circle {
  require 0 <= day <= @days.size
  claim never panics

  if day == 0 { first_circle(field) } else { @days[day - 1].end }
}

// The water that was lost in the first `day_count` days, as a depth over the whole field.
pub fn Track.inches_lost(self, day_count: Int) -> Hundredths {
  inches_of(@days[..day_count].sum(day => day.lost / wedge_count))
}

// What probes added in the first `day_count` days, as a depth over the whole field.
pub fn Track.inches_corrected(self, day_count: Int) -> Hundredths {
  inches_of(@days[..day_count].sum(day => day.corrected) / wedge_count)
}

// Whether this is the ledger's account of every field of this farm, for as many days as it has.
pub spec fn Forecast.follows(self, plan: Farm) -> Bool {
  @tracks.size == plan.fields.size
    and every day, today in @weather { today == farm.weather_on(plan, day) }
    and every index, track in @tracks {
      track.days.size == @weather.size
        and track.route.follows(plan, plan.fields[index])
        and every day, found in track.days { is_day(found, plan, plan.fields[index], day) }
    }
}

pub fn Forecast.new(farm: Farm, day_count: Size) -> Forecast {
  claim result.follows(farm) and result.weather.size == day_count

  weather = farm.weather(day_count)
  Forecast { tracks: farm.fields.map(field => follow(farm, field, weather)), weather }
}

pub fn Forecast.is_thirsty(self, day: Int) -> Bool {
  claim every plan: Farm {
    if @follows(plan) {
      result == any field in plan.fields { ledger.is_thirsty_day(plan, field, day) }
    }
  }

  @tracks.any(track => track.days[day].is_thirsty())
}

// What happens in this hour to a field whose arm takes this route.
pub fn Forecast.typed_hour(self, field: Field, route: Route, hour: Int) -> Hour {
  require hour >= 0
  claim every plan: Farm {
    if @follows(plan) and route.follows(plan, field) { is_hour(result, plan, field, hour) }
  }

  weather = @weather[hour / 24]
  happening_in(field, route, weather, field.shifts.get(weather.date), hour)
}

fn Forecast.pass_typed_hour(self, edit circle: Circle, plan: Farm, index: Size, hour: Int) {
  require index < plan.fields.size
  proved require @follows(plan)
    and hour >= 0
    and ledger.is_at(circle, plan, plan.fields[index], hour)
  claim ledger.is_at(circle, plan, plan.fields[index], hour + 1)

  field = plan.fields[index]
  _ = advance(
    edit circle,
    @typed_hour(field, @tracks[index].route, hour),
    proof_only(plan),
    proof_only(field),
    proof_only(hour),
  )
}

// The field at this position in the farm's list, as the hour begins.
pub fn Forecast.circle_at(self, farm: Farm, index: Size, hour: Int) -> Circle {
  require hour >= 0
  proved require @follows(farm)
  claim ledger.is_at(result, farm, farm.fields[index], hour)

  field = farm.fields[index]
  var circle = @tracks[index].start_of(field, hour / 24)
  for earlier in hour / 24 * 24..hour { @pass_typed_hour(edit circle, farm, index, earlier) }

  circle
}

pub spec fn is_first_dry(found: DrySpot?, plan: Farm, field: Field, from: Int, to: Int) -> Bool {
  spot = found else return every hour in from..to { not ledger.ends_thirsty(plan, field, hour) }
  from <= spot.hour < to
    and every earlier in from..spot.hour { not ledger.ends_thirsty(plan, field, earlier) }
    and ledger.is_below(plan, field, spot.wedge, spot.hour + 1, field.thirsty_below)
    and ledger.is_driest(plan, field, spot.wedge, spot.hour + 1)
    and spot.share == ledger.millionths_at(plan, field, spot.wedge, spot.hour + 1)
}

// Finds the first hour in `from..to` that leaves a wedge thirsty, and the driest wedge then.
pub fn Forecast.first_dry(self, farm: Farm, index: Size, from: Int, to: Int) -> DrySpot? {
  proved require @follows(farm)
  claim is_first_dry(result, farm, farm.fields[index], from, to)

  field = farm.fields[index]
  var circle = @circle_at(farm, index, from)
  for hour in from..to {
    // The circle keeps step with the ledger.
    invariant ledger.is_at(circle, farm, field, hour)

    // No thirsty hour has been passed over.
    invariant every earlier in from..hour { not ledger.ends_thirsty(farm, field, earlier) }

    @pass_typed_hour(edit circle, farm, index, hour)
    if circle.lowest_percent() < circle.thirsty_below {
      wedge = circle.driest()
      proof ledger.driest_is_thirsty(circle, farm, field, hour, wedge)
      return DrySpot { hour, wedge, share: circle.wedges[wedge].share() }
    }
  }

  none
}
