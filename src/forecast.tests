import ./plain
import ./samples { SomeCorrections, SomeFarm, july, two_fields }

fn inches(depth: Int) -> F64 { F64(depth) / F64(soil.units_per_inch) }

test "a turn of five days at 500 gallons a minute puts 1.10 inches on 120 acres" {
  var plan = two_fields()
  plan.crop_use.clear()
  for day in 5..10 { plan.fields[1].shifts[july(day)] = Shift { speed: 72 } }
  end = Forecast(plan, 6).tracks[1].days[5].end
  expect end.arm == 0 and end.wedges.all(wedge => inches(wedge.held).to_fixed(3) == "4.605")
}

test "an arm that was parked for a week resumes in the middle of a wedge" {
  var plan = two_fields()
  plan.fields[0].shifts[july(5)] = Shift { speed: 50, from: 6, to: 13 }
  plan.fields[0].shifts[july(13)] = Shift { speed: 31, to: 1 }
  days = Forecast(plan, 9).tracks[0].days
  expect days.map(day => day.end.arm) == [350, 350, 350, 350, 350, 350, 350, 350, 381]
}

test "the wedge that the arm didn't reach dries out first" {
  var plan = two_fields()
  for day in 5..9 { plan.fields[1].shifts[july(day)] = Shift { speed: 87 } }
  forecast = Forecast(plan, 14)

  // 70% of five inches is an inch above the level, which lasts five days.
  expect forecast.first_dry(plan, 1, 0, 14 * 24)
    == DrySpot { hour: 5 * 24, wedge: 35, share: 498_333 }
}

test "a day is thirsty even if the arm has put it right by midnight" {
  var plan = two_fields()
  plan.fields[0].first_percent = 49
  plan.fields[0].flow = 5000
  plan.fields[0].shifts[july(5)] = Shift { speed: 360 }
  day = Forecast(plan, 1).tracks[0].days[0]
  expect day.is_thirsty() and day.end.lowest_percent() > 50
}

test "the largest numbers that can be typed don't overflow" {
  var plan = two_fields()
  plan.fields[0] = Field { name: "Flood", acres: 1, flow: 99_999, capacities: [99.99; 36] }
  plan.fields[0].shifts[july(5)] = Shift { speed: each(1, 999) }
  plan.rain[july(5)] = 99.99
  expect Forecast(plan, 1).tracks[0].days[0].lost > 0
}

test "a reading comes after its hour's water is balanced, and before its thirst is judged" {
  var plan = two_fields()
  plan.fields[0].first_percent = 50
  hour = each(1, 2)
  plan.fields[0].readings[july(5)] = Map.of_pairs([(7, farm.Reading { percent: 90, hour })])
  forecast = Forecast(plan, 1)
  expect inches(forecast.circle_at(plan, 0, hour).wedges[7].held) == 4.5
  expect forecast.is_thirsty(0) == (hour == 2)
}

test "an arm that breaks down 20 minutes into an hour pumps for just those" {
  var plan = two_fields()
  plan.crop_use.clear()
  plan.fields[1].shifts[july(5)] = Shift { speed: 72 }
  plan.fields[1].breakdowns[july(6)] = farm.Breakdown { bearing: 1, hour: 6 }
  end = Forecast(plan, 1).tracks[1].days[0].end
  expect end.arm == 24 and end.wedges[1..].all(wedge => inches(wedge.held) == 3.5)
  expect ((inches(end.wedges[0].held) - 3.5) * 120.0 / 36.0 * 27_154.0).round() == 20.0 * 500.0
}

test "a loss is rounded like a gain" {
  half = soil.units_per_hundredth / 2
  expect [half - 1, half, 0, 1 - half, -half].map(units => inches_of(units).units)
    == [0, 1, 0, 0, -1]
}

// This model works in inches and never rounds, so it shows that the program's rounding is small.
fn expect_close_to_inches(plan: Farm, field: Field, track: Track) {
  capacities = field.capacities.map(capacity => F64(capacity.units) / 100.0)
  var held = capacities.map(capacity => capacity * F64(field.first_percent) / 100.0)
  var position = field.first_bearing * 24, crop_use = 0.0
  for day, found in track.days {
    date = july(5 + day)
    rain = F64(plan.rain.get(date)?.units else 0) / 100.0
    if plan.crop_use.get(date) is some(typed) { crop_use = F64(typed.units) / 100.0 }
    var lost = 0.0, lowest = 100.0
    for hour in 0..24 {
      if field.shifts.get(date) is some(shift) and shift.from <= hour < shift.to {
        for _ in 0..shift.speed {
          gallons = F64(field.flow) * 60.0 / F64(shift.speed)
          held[position / 240] += gallons / 27_154.0 / (F64(field.acres) / 36.0)
          position = (position + 1) % 8640
        }
      }

      for i, capacity in capacities {
        water = held[i] + (rain - crop_use) / 24.0
        if water > capacity { lost += water - capacity }
        held[i] = water.clamp(0.0, capacity)
        lowest = min(lowest, held[i] / capacity * 100.0)
      }
    }

    // The program rounds a step's depth down to a unit, and a percentage down to a whole one.
    expect found.end.arm == position
    expect (inches(found.lost) - lost).abs() < 0.0001
    for i, wedge in found.end.wedges { expect (inches(wedge.held) - held[i]).abs() < 0.0001 }
    expect -0.001 < lowest - F64(found.lowest) < 1.001
  }
}

test "the forecast is close to a model in inches that never rounds" (drawn: SomeFarm) {
  plan = drawn.farm()
  for index, track in Forecast(plan, 11).tracks {
    expect_close_to_inches(plan, plan.fields[index], track)
  }
}

test "every field's days are exactly the plain model's" (drawn: SomeFarm, seen: SomeCorrections) {
  plan = seen.of(drawn.farm())
  forecast = Forecast(plan, 11)
  models = plan.fields.map(field => plain.follow(plan, field, 11))
  for day in 0..11 {
    expect forecast.is_thirsty(day) == models.any(model => model.dry_spot_on(day) is not none)
    for index, model in models {
      found = forecast.tracks[index].days[day]
      expect found.end.arm == model.moments[24 * day + 24].arm
      expect found.end.wedges.map(wedge => Int(wedge.held)) == model.moments[24 * day + 24].held
      expect found.lost == model.lost_on(day) and found.lowest == model.lowest_on(day)
      expect found.corrected == model.corrected_on(day)
      expect found.is_thirsty() == (model.dry_spot_on(day) is not none)
    }
  }
}

// Any hour of a forecast of 11 days, or the one that begins as it ends.
type ForecastHour = Int where 0 <= it <= 11 * 24

test "the field at any hour, and the next dry spot's hour and wedge, are the plain model's" (
  drawn: SomeFarm,
  seen: SomeCorrections,
  from: ForecastHour,
  to: ForecastHour,
) {
  plan = seen.of(drawn.farm())
  forecast = Forecast(plan, 11)
  for index, field in plan.fields {
    model = plain.follow(plan, field, 11)
    circle = forecast.circle_at(plan, index, from)
    expect circle.arm == model.moments[from].arm
    expect circle.wedges.map(wedge => Int(wedge.held)) == model.moments[from].held
    for (first, end) in [(Int(from), Int(to)), (Int(from), 11 * 24), (0, 11 * 24)] {
      found = forecast.first_dry(plan, index, first, end)
      expect found.map(spot => (spot.hour, Int(spot.wedge))) == model.dry_spot(first, end)
    }
  }
}

test "the first dry hour is on the first thirsty day" (drawn: SomeFarm, seen: SomeCorrections) {
  plan = seen.of(drawn.farm())
  forecast = Forecast(plan, 11)
  for index, track in forecast.tracks {
    expect forecast.first_dry(plan, index, 0, 11 * 24).map(spot => spot.hour / 24)
      == track.days.find_where(day => day.is_thirsty()).map(day => Int(day))
  }
}
