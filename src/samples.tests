// Farms for the tests.
import json
import random
import time { Date }
import zone { LocalTime }
import ./arm
import ./farm { Farm, Field }
import ./soil

const example_file: [u8] = embed "../example/farm.json"

// July 5, 2027 is a Monday.
pub fn july(day: Int) -> Date { Date.of(2027, 7, day) else panic("July has no such day") }

pub fn july_at(day: Int, hour: Int, minute: Int = 0) -> LocalTime {
  LocalTime { date: july(day), time: time.TimeOfDay.of(hour, minute, 0) else panic("no such time") }
}

// Two fields, and a well that can supply only one at a time.
pub fn two_fields() -> Farm {
  Farm {
    first_day: july(5),
    well: 600,
    fields: [Field { name: "North" }, Field { name: "South", first_percent: 70 }],
    crop_use: Map.of_pairs([(july(5), 0.20)]),
  }
}

// The example farm, which the grower's reports take with today as July 9.
pub fn example() -> Farm {
  json.decode_saved<Farm>(example_file) catch _ { panic("the example is a farm") }
}

// Small types to generate a farm from, so that shifts overlap and soil both fills and dries.
pub type SomeDay = Int where 5 <= it <= 14
pub type SomeInches = farm.Inches where 0 <= it <= 2
pub type SomeUse = farm.Inches where 0 <= it <= 0.6
pub type SomeAcres = Int where 1 <= it <= 640
pub type SomeFlow = Int where 300 <= it <= 1200
pub type SomeCapacity = farm.Inches where 0.5 <= it <= 6

pub data SomeField {
  acres: SomeAcres,
  flow: SomeFlow,
  usual_speed: farm.Speed,
  first_bearing: farm.Bearing,
  first_percent: soil.Percent,
  thirsty_below: soil.Percent,
  capacity: SomeCapacity,
  patch: (arm.WedgeIndex, SomeCapacity),
  shifts: List<(SomeDay, farm.Shift)>,
  parked: SomeDay?,
}

pub data SomeFarm {
  well: SomeFlow,
  fields: [SomeField; 3],
  first_use: SomeUse,
  rain: List<(SomeDay, SomeInches)>,
  crop_use: List<(SomeDay, SomeUse)>,
}

fn SomeField.field(self) -> Field {
  var field = Field {
    name: "Field",
    acres: @acres,
    flow: @flow,
    usual_speed: @usual_speed,
    first_bearing: @first_bearing,
    first_percent: @first_percent,
    thirsty_below: @thirsty_below,
    capacities: [@capacity; 36],
  }

  field.capacities[@patch.0] = @patch.1
  for (day, shift) in @shifts { field.shifts[july(day)] = shift }
  if @parked is some(day) { field.shifts[july(day)] = farm.Shift { speed: 0 } }
  field
}

pub fn SomeFarm.farm(self) -> Farm {
  var made = Farm { first_day: july(5), well: @well, fields: @fields.map(drawn => drawn.field()) }
  made.crop_use[july(5)] = @first_use
  for (day, inches) in @rain { made.rain[july(day)] = inches }
  for (day, inches) in @crop_use { made.crop_use[july(day)] = inches }
  made
}

pub type SomeIndex = Int where 0 <= it <= 2

// The hour that a clock shows.
pub type ClockHour = Int where 0 <= it < 24

// An hour to plan from, in the table's first three days.
pub type PlanningHour = Int where 0 <= it < 72

// These begin the day before the table does. Readings have few days, so that they share them.
pub type ProbedDay = Int where 4 <= it <= 8
pub type BrokenDay = Int where 4 <= it <= 15

// What she saw in the fields. Any that the farm lacks are left out.
pub data SomeCorrections {
  readings: List<(SomeIndex, ProbedDay, arm.WedgeIndex, farm.Reading)>,
  breakdowns: List<(SomeIndex, BrokenDay, farm.Breakdown)>,
}

pub fn SomeCorrections.of(self, take plan: Farm) -> Farm {
  var made = plan
  for (index, day, wedge, reading) in @readings {
    if index >= made.fields.size { continue }
    made.fields[index].readings.get_or_insert(july(day), Map())[wedge] = reading
  }

  for (index, day, breakdown) in @breakdowns {
    if index >= made.fields.size { continue }
    made.fields[index].breakdowns[july(day)] = breakdown
  }

  made
}

// A likely farm whose well barely keeps up, so that it matters how the well is shared. It's made
// from a seed because generated numbers lean to the ends of their ranges, where that seldom does.
pub fn tight_farm(seed: u32) -> Farm {
  var rng = random.new(seed)
  var made = Farm { first_day: july(5), well: 900 + rng.below(700) }
  made.crop_use[july(5)] = farm.Hundredths.units(14 + rng.below(16))
  if rng.below(3) == 0 {
    made.rain[july(5 + rng.below(14))] = farm.Hundredths.units(rng.below(150))
  }

  for i in 0..2 + rng.below(3) {
    var field = Field {
      name: "F{i}",
      flow: 500 + rng.below(400),
      usual_speed: 45 + rng.below(75),
      first_bearing: rng.below(360),
      first_percent: 70 + rng.below(31),
      capacities: [farm.Hundredths.units(400 + rng.below(200)); 36],
    }

    hers = [
      farm.Shift { speed: 0 },
      farm.Shift { speed: 72 },
      farm.Shift { speed: 60, from: 6, to: 18 },
    ]
    if hers.get(rng.below(6)) is some(shift) { field.shifts[july(5 + rng.below(14))] = shift }
    made.fields.push(field)
  }

  made
}
