import ./plain
import ./samples { SomeDay, SomeUse, july, two_fields }

test "crop use carries forward until another is typed, and rain doesn't" {
  var farm = two_fields()
  farm.crop_use[july(7)] = 0.31
  farm.rain[july(6)] = 1.50
  days = farm.weather(4)
  expect days.map(day => "{day.rain} {day.crop_use}")
    == ["0.00 0.20", "1.50 0.20", "0.00 0.31", "0.00 0.31"]
  expect days[3].date == july(8) and farm.day_of(july(8)) == 3
}

test "a day's crop use is the last one typed, in any order and wherever the table begins" (
  typed: List<(SomeDay, SomeUse)>,
  any_time: (Date, SomeUse)?,
  first_day: SomeDay,
) {
  var farm = Farm { first_day: july(first_day) }
  for (day, inches) in typed { farm.crop_use[july(day)] = inches }
  if any_time is some((date, inches)) { farm.crop_use[date] = inches }
  for day in farm.weather(12) {
    expect day.crop_use.units == plain.crop_use_on(farm, day.date)
  }
}

test "pivots share the well only in the hours when both run" {
  var farm = two_fields()
  farm.fields[0].shifts[july(5)] = Shift { speed: 72, to: 12 }
  farm.fields[1].shifts[july(5)] = Shift { speed: 72, from: 12 }
  expect farm.peak_draw(july(5)) == 500 and farm.peak_draw(july(6)) == 0

  farm.fields[1].shifts[july(5)] = Shift { speed: 72, from: 11 }
  expect farm.peak_draw(july(5)) == 1000 and farm.draw(july(5), 12) == 500
}
