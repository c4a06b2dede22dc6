import random
import ./plain { thirsty_dates, thirsty_field_days }
import ./samples { PlanningHour, SomeFarm, july, two_fields }

fn planned(typed: Farm, from: Int = 0) -> Farm { propose(typed, from / 24, from).planned }

fn hours_run(field: Field) -> Int { field.shifts.values().sum(shift => shift.to - shift.from) }

// Over the days that are foreseen from a start on the first day.
fn thirst(plan: Farm, index: Size) -> Int { plain.follow(plan, plan.fields[index], 22).thirst() }

fn one_field(first_percent: soil.Percent) -> Farm {
  Farm { ..two_fields(), fields: [Field { name: "North", first_percent }] }
}

test "a turn starts once the soil has room for it, and nothing goes thirsty" {
  plan = planned(one_field(100))

  // A pass puts on 1.105 inches in 3 hours 20, and the crop takes 0.20 a day.
  expect plan.fields[0].shifts.keys()[0] == july(10)
  expect plan.fields[0].shifts.get(july(10)) == Shift { speed: 72, from: 9, was_proposed: true }
  expect thirsty_field_days(plan) == 0 and Forecast(plan, 22).tracks[0].inches_lost(22) == 0
}

test "the same turn is proposed at any hour before it's due" {
  var typed = one_field(100)
  typed.fields[0].shifts[july(5)] = Shift { speed: 50, from: 6, to: 20 }
  typed.rain[july(6)] = 0.10
  typed.crop_use[july(7)] = 0.25
  first = planned(typed).fields[0].shifts.entry_list()[1]
  expect first.key > july(8)
  expect planned(typed, each(13, 24, 47, 3 * 24 + 20)).fields[0].shifts.entry_list()[1] == first
}

test "fields that share the well take turns, the drier one first" {
  var typed = two_fields()
  typed.crop_use[july(5)] = 0.15
  plan = planned(typed)
  expect thirsty_field_days(typed) > 0 and thirsty_field_days(plan) == 0
  expect plan.fields[1].shifts.keys()[0] == july(5) and plan.fields[0].shifts.keys()[0] == july(10)
}

// Two fields that are full, and a well that can supply only one at a time.
fn full_fields(crop_use: farm.Inches) -> Farm {
  fields = ["North", "South"].map(name => Field { name, first_percent: 100 })
  Farm { first_day: july(5), well: 500, fields, crop_use: Map.of_pairs([(july(5), crop_use)]) }
}

test "the plain model takes turns as the grower does" {
  plan = plain.taking_turns(full_fields(0.23), 0, 14)
  expect plan.fields.map(field => field.shifts.keys().map(date => Int(date.day)))
    == [[5, 6, 7, 8, 9, 15, 16, 17, 18], [10, 11, 12, 13, 14]]
  models = plan.fields.map(field => plain.follow(plan, field, 14))
  expect models.flat_map(model => List.filled_by(14, day => model.lowest_on(day))).min() == 54
}

test "a full field is watered early if that frees the well for another" {
  plan = planned(full_fields(0.23))
  expect thirsty_field_days(plan) == 0
  for day in 0..window_days { expect plain.peak_draw(plan, july(5 + day)) <= 500 }
}

test "full fields that won't go thirsty don't take turns" {
  expect planned(full_fields(0.05)) == full_fields(0.05)
}

// It's the driest, so it takes the well whenever the fields take turns.
test "a field that won't go thirsty gets no shifts, however the others share the well" (seed: u32) {
  set_time_limit(120s)
  var typed = samples.tight_farm(seed)
  typed.fields.push(Field { name: "Deep", first_percent: 65, capacities: [99; 36] })
  expect planned(typed).fields.last() == typed.fields.last()
}

test "whole turns are kept unless another plan has fewer thirsty days" (seed: u32) {
  set_time_limit(120s)
  typed = samples.tight_farm(seed)
  (plan, booked) = (planned(typed), book_turns(Proposal(typed, 0)).planned)
  expect plan == booked or thirsty_field_days(plan) < thirsty_field_days(booked)
}

test "the hours that taking turns leaves idle are used" {
  var typed = full_fields(0.23)
  typed.fields[0].first_percent = 90
  plan = planned(typed, 9)
  expect plan != book_turns(Proposal(typed, 9)).planned and plan.peak_draw(july(5)) == 500
}

test "a well that can't keep up is shared, and is never idle" {
  var typed = two_fields()
  typed.crop_use[july(5)] = 0.40
  typed.fields.push(Field { name: "East", first_percent: 60 })
  plan = planned(typed)
  expect plan.fields.all(field => hours_run(field) >= 120)
  for hour in 0..start_days * 24 { expect plan.draw(july(5 + hour / 24), hour % 24) == 500 }
}

test "nothing is proposed if nothing will go thirsty" {
  var typed = one_field(60)
  typed.crop_use[july(5)] = 0.01
  expect planned(typed) == typed
}

test "nothing is proposed for a pivot that draws more than the well has" {
  typed = Farm { ..one_field(60), well: 499 }
  expect planned(typed) == typed
}

test "a turn isn't begun just before a soaking rain" {
  var typed = one_field(70)
  typed.rain[july(7)] = 3
  expect planned(typed).fields[0].shifts.keys()[0] > july(10)
}

test "a turn that can't wait for the rain stops after it" {
  var typed = one_field(45)
  typed.rain[july(7)] = 4
  shifts = planned(typed).fields[0].shifts
  expect shifts.has(july(5)) and not shifts.has(july(8)) and not shifts.has(july(9))
}

test "a turn that rain cuts short doesn't leave its field thirstier" {
  var typed = Farm {
    first_day: july(5),
    well: 800,
    fields: [
      Field { name: "North", flow: 800, usual_speed: 96, first_percent: 75 },
      Field { name: "South", flow: 800, usual_speed: 48, first_percent: 85 },
      Field { name: "East", flow: 800, usual_speed: 84 },
    ],
  }

  typed.crop_use[july(5)] = 0.13
  typed.rain[july(12)] = 1.65
  typed.fields[0].capacities[10] = 3
  typed.fields[1].capacities[3] = 3.5
  for (index, day) in [(0, 12), (0, 13), (0, 16), (1, 16), (2, 9)] {
    typed.fields[index].shifts[july(day)] = Shift { speed: 72 }
  }

  expect thirst(planned(typed), 0) < thirst(typed, 0)
}

test "a turn pauses while a typed shift has the well" {
  var typed = two_fields()
  typed.fields[1].first_percent = 50
  typed.fields[0].shifts[july(6)] = Shift { speed: 72, from: 8, to: 20 }
  shifts = planned(typed).fields[1].shifts
  expect shifts.get(july(6)) == Shift { speed: 72, to: 8, was_proposed: true }
  expect shifts.get(july(7)) == Shift { speed: 72, was_proposed: true }
}

// She runs Small in the same hours each day, and the well can't supply Big beside it.
fn beside_small_pivot(daily: Shift) -> Farm {
  var typed = Farm {
    first_day: july(11),
    fields: [Field { name: "Small", acres: 15 }, Field { name: "Big", flow: 800 }],
    crop_use: Map.of_pairs([(july(11), 0.20)]),
  }

  for day in 0..22 { typed.fields[0].shifts[typed.date_of(day)] = daily }
  typed
}

fn expect_big_to_run(plan: Farm, first: Int, last: Int, shift: Shift) {
  for day in first..=last {
    expect plan.fields[1].shifts.get(july(day)) == Shift { ..shift, was_proposed: true }
  }
}

test "a turn takes the long stretch after an early typed shift, and not the short one before it" {
  plan = planned(beside_small_pivot(Shift { speed: 720, from: 2, to: 6 }))
  expect_big_to_run(plan, 12, 17, Shift { speed: 72, from: 6 })
  expect thirsty_field_days(plan) == 0
}

test "a turn takes the longer stretch even if that isn't enough" {
  plan = planned(beside_small_pivot(Shift { speed: 720, from: 6, to: 10 }))
  expect_big_to_run(plan, 11, 24, Shift { speed: 72, from: 10 })
  expect plan.fields.map(field => thirsty_dates(plan, field)) == [[], [july(18), july(19)]]
}

test "of two stretches that tie, a turn takes the earlier" {
  plan = planned(beside_small_pivot(Shift { speed: 720, from: 10, to: 14 }))
  expect_big_to_run(plan, 12, 24, Shift { speed: 72, to: 10 })
}

// A start at 00:00 on the last day would end at 02:00, with most of that day's thirst still to
// come.
test "a turn that's too slow to finish isn't put off because a later one would end sooner" {
  var typed = beside_small_pivot(Shift { speed: 720, from: 2, to: 6 })
  typed.fields[1].usual_speed = each(1, 2)
  expect_big_to_run(planned(typed), 20, 24, Shift { speed: typed.fields[1].usual_speed, from: 6 })
}

// Only North needs water. Either of the others takes the well, for hours that differ each day.
test "on each day after its first, a turn takes the hours that the plain model does" (
  seed: u32,
  usual_speed: farm.Speed,
  parked: samples.SomeDay,
) {
  set_time_limit(120s)
  var typed = one_field(55), rng = random.new(seed)
  typed.fields[0].usual_speed = usual_speed
  typed.fields[0].shifts[july(parked)] = Shift { speed: 0 }
  for name in ["South", "East"] {
    var other = Field { name, thirsty_below: 0 }
    for day in 0..window_days {
      from = rng.below(24)
      to = min(from + 1 + rng.below(6), 24)
      other.shifts[typed.date_of(day)] = Shift { speed: 72, from, to }
    }

    typed.fields.push(other)
  }

  // No rain cuts a turn short, so counting hours tells how many the turn under way still needs.
  north = book_turns(Proposal(typed, 0)).planned.fields[0]
  expect north != typed.fields[0]
  var needed = 0
  for day in 0..window_days {
    date = typed.date_of(day)
    hours = plain.work_on(north, date)
        .map(work => List.filled_by(work.to - work.from, i => work.from + i))
      else []
    if needed > 0 {
      expect hours.first_items(needed) == plain.hours_taken(typed, typed.fields[0], date, needed)
    }

    needed = (needed - hours.size).floor_mod(Int(8640).ceil_div(usual_speed))
  }
}

test "a turn is planned by a reading, even one that's still to come" {
  var typed = one_field(60)
  typed.crop_use[july(5)] = 0.10
  expect planned(typed) != typed
  typed.fields[0].readings[july(6)] = Map.of_pairs([(0, farm.Reading { percent: 100, hour: 6 })])
  expect planned(typed, each(0, 48)) == typed
}

test "a turn waits for a broken-down arm to be fixed" {
  var typed = one_field(50)
  typed.fields[0].breakdowns[july(6)] = farm.Breakdown { bearing: 0, hour: 6 }
  shifts = planned(typed).fields[0].shifts
  expect not shifts.has(july(5))
  expect shifts.get(july(6)) == Shift { speed: 72, from: 6, was_proposed: true }
}

test "whole turns lessen the corrected thirst" (seed: u32, seen: samples.SomeCorrections) {
  set_time_limit(120s)
  typed = seen.of(samples.tight_farm(seed))
  booked = book_turns(Proposal(typed, 0)).planned
  for i, field in typed.fields {
    expect plain.stoppages(booked, booked.fields[i]) == plain.stoppages(typed, field)
    if booked.fields[i] != field { expect thirst(booked, i) < thirst(typed, i) }
  }
}

test "proposals fit the well, keep to the future and leave typed shifts alone" (
  drawn: SomeFarm,
  from: PlanningHour,
  running: (samples.SomeIndex, Bool)?,
) {
  set_time_limit(120s)
  var typed = drawn.farm()
  if from % 24 > 0 and running is some((index, was_proposed)) {
    shift = Shift { speed: typed.fields[index].usual_speed, to: from % 24, was_proposed }
    typed.fields[index].shifts[july(5 + from / 24)] = shift
  }

  plan = planned(typed, from)
  for hour in 0..40 * 24 {
    date = typed.date_of(hour / 24)
    var gallons = 0, is_proposed = false
    for i, field in plan.fields {
      shift = field.shifts.get(date)
      before = typed.fields[i].shifts.get(date)
      if before is some(hers) and shift != hers {
        expect hers.was_proposed and hers.speed == field.usual_speed
        expect hour / 24 * 24 + hers.to == from
        expect shift is some(longer)
          and longer.to > hers.to
          and longer == Shift { ..hers, to: longer.to }
      }

      if plain.work_on(field, date) is some(work) and work.from <= hour % 24 < work.to {
        gallons += field.flow
        is_proposed = is_proposed or before is not some(had) or had.to <= hour % 24
      }
    }

    if is_proposed { expect gallons <= typed.well and hour >= from }
  }
}

type WorkableUse = farm.Inches where 0.05 <= it <= 0.25
type WorkableSpeed = Int where 72 <= it <= 360
type WorkablePercent = Int where 80 <= it <= 100

// Each pivot can put on 0.35 inches a day, and gets round well before the soil is down to half.
test "where the pivots and the well can keep up, nothing goes thirsty" (
  crop_use: WorkableUse,
  pivots: [(WorkableSpeed, WorkablePercent, farm.Bearing); 2],
  shower: (samples.SomeDay, samples.SomeInches),
) {
  set_time_limit(120s)
  var typed = Farm { first_day: july(5), well: 1600 }
  typed.crop_use[july(5)] = crop_use
  typed.rain[july(shower.0)] = shower.1
  for (usual_speed, first_percent, first_bearing) in pivots {
    typed.fields.push(Field { name: "Field", flow: 800, usual_speed, first_percent, first_bearing })
  }

  expect thirsty_field_days(planned(typed)) == 0
}

type MidDayHour = Int where 2 <= it <= 22

// North is too dry to wait. South needs no water, but has a shift that takes the well.
test "in either plan of whole turns, an arm goes on exactly if it's on an accepted, usual shift" (
  from: MidDayHour,
  usual_speed: WorkableSpeed,
  busy: Shift,
) {
  set_time_limit(120s)
  running = Shift { speed: usual_speed, to: from, was_proposed: true }
  begun = each(
    running,
    Shift { ..running, was_proposed: false },
    Shift { ..running, speed: usual_speed + 1 },
    Shift { ..running, to: from - 1 },
    Shift { ..running, to: from + 1 },
  )
  var typed = two_fields()
  typed.fields[0] = Field { name: "North", usual_speed, first_percent: 10 }
  typed.fields[0].shifts[july(5)] = begun
  typed.fields[1].thirsty_below = 0
  typed.fields[1].shifts[july(5)] = busy

  var to = begun.to
  while begun == running and to < 24 and not busy.covers(to) { to += 1 }
  turns = rota.without_waste(rota.take_turns(typed, from, 14), 0, 14, 22)
  for base in [Proposal(typed, from), turns] {
    expect book_turns(base).planned.fields[0].shifts[july(5)] == Shift { ..begun, to }
  }
}

// Any field that's given a shift has to be less thirsty for it. In a plan that's made from taking
// turns, it may have fewer thirsty days instead.
fn expect_starts_to_help(typed: Farm) {
  (plan, booked) = (planned(typed), book_turns(Proposal(typed, 0)).planned)
  for i, field in typed.fields {
    if booked.fields[i] != field { expect thirst(booked, i) < thirst(typed, i) }
    if plan != booked and plan.fields[i] != field {
      expect thirst(plan, i) < thirst(typed, i)
        or thirsty_dates(plan, plan.fields[i]).size < thirsty_dates(typed, field).size
    }
  }
}

test "proposed shifts always lessen their field's thirst, or its thirsty days" (drawn: SomeFarm) {
  set_time_limit(120s)
  expect_starts_to_help(drawn.farm())
}

// South's typed shift on the 20th no longer passes over its sandy wedge, once its arm has moved.
test "matching taking turns comes before a field's total thirst" {
  var typed = Farm {
    first_day: july(5),
    well: 1077,
    fields: [
      Field { name: "North", flow: 596, usual_speed: 93, first_bearing: 67, first_percent: 73 },
      Field { name: "South", flow: 621, usual_speed: 46, first_bearing: 330, first_percent: 95 },
      Field { name: "East", flow: 694, usual_speed: 71, first_bearing: 213, first_percent: 99 },
    ],
  }

  typed.crop_use[july(5)] = 0.11
  typed.fields[0].capacities = [4.67; 36]
  typed.fields[1].capacities = [5.58; 36]
  typed.fields[2].capacities = [4.13; 36]
  typed.fields[0].capacities[1] = 1.01
  typed.fields[1].capacities[34] = 1.59
  typed.fields[0].shifts[july(13)] = Shift { speed: 60, from: 6, to: 18 }
  typed.fields[1].shifts[july(20)] = Shift { speed: 39 }
  typed.fields[2].shifts[july(12)] = Shift { speed: 72 }

  plan = planned(typed)
  expect thirsty_field_days(plan) == thirsty_field_days(plain.taking_turns(typed, 0, 14))
  expect thirst(plan, 1) > thirst(typed, 1)
  expect_starts_to_help(typed)
}

type GentleUse = farm.Inches where 0.05 <= it <= 0.12
type SandyCapacity = farm.Inches where 2 <= it <= 3.5
type SlowSpeed = Int where 36 <= it <= 96
type ShowerDay = Int where 5 <= it <= 20

// Here only one wedge needs water, so a turn that stops short of it does no good.
test "proposed shifts lessen thirst wherever a sandy wedge is, and whenever a shower falls" (
  crop_use: GentleUse,
  patch: (arm.WedgeIndex, SandyCapacity),
  usual_speed: SlowSpeed,
  shower: ShowerDay,
) {
  set_time_limit(120s)
  var typed = one_field(95)
  typed.crop_use[july(5)] = crop_use
  typed.rain[july(shower)] = 0.05
  typed.fields[0].usual_speed = usual_speed
  typed.fields[0].capacities[patch.0] = patch.1
  expect_starts_to_help(typed)
}
