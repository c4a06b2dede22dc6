import ./samples { SomeFarm, july, two_fields }

test "a week's sheet" {
  var plan = two_fields()
  plan.fields[1].shifts = Map.of_pairs([
    (july(5), Shift { speed: 72, from: 6 }),
    (july(6), Shift { speed: 72 }),
    (july(7), Shift { speed: 48, to: 12 }),
  ])
  plan.fields[0].shifts[july(7)] = Shift { speed: 96, from: 12 }
  plan.fields[0].shifts[july(11)] = Shift { speed: 96, from: 18 }
  plan.fields[1].shifts[july(11)] = Shift { speed: 24, from: 20, to: 22 }
  expect for_week(plan, july(each(5, 11))).text == """
    PIVOT SHEET, Mon 5 Jul to Sun 11 Jul 2027
    The well supplies 600 gal/min. Stop a pivot before you start the next.
    Arm bearings are clockwise from north. Leave each arm where it stops.

    Mon 5 Jul
      [ ] 06:00  South  START at 72°/day         arm at 0°

    Tue 6 Jul
          00:00  South  keep running at 72°/day  arm at 54°

    Wed 7 Jul
      [ ] 00:00  South  CHANGE SPEED to 48°/day  arm at 126°
      [ ] 12:00  South  STOP                     arm at 150°
      [ ] 12:00  North  START at 96°/day         arm at 0°
      [ ] 24:00  North  STOP                     arm at 48°

    Thu 8 Jul
      All pivots are off.

    Fri 9 Jul
      All pivots are off.

    Sat 10 Jul
      All pivots are off.
      ! South is thirsty, starting with 350-360°.

    Sun 11 Jul
      [ ] 18:00  North  START at 96°/day         arm at 48°
      [ ] 20:00  South  START at 24°/day         arm at 150°
      [ ] 22:00  South  STOP                     arm at 152°
      [ ] 24:00  North  STOP                     arm at 72°
      ! These pivots need 1000 gal/min, which is more than the well has.
      ! South is thirsty, starting with 350-360°.

    """
}

test "a sheet leaves out the days before the table's first" {
  var plan = Farm { ..two_fields(), first_day: july(9) }
  for day in 8..10 { plan.fields[0].shifts[july(day)] = Shift { speed: 72 } }
  text = for_week(plan, july(9)).text
  expect not text.contains("Thu 8 Jul") and text.contains("START at 72°/day         arm at 0°")
}

// The crew has only the printed words, and turns pivots on and off as they say.
test "a crew that follows the sheets runs exactly what's in the table" (drawn: SomeFarm) {
  var plan = drawn.farm(), speeds = [0; 3], day = 4
  for i, edit field in plan.fields { field.name = "F{i}" }
  var orders = List<(Int, Int, Size, Int)>()
  for line in (for_week(plan, july(5)).text + for_week(plan, july(12)).text).lines() {
    words = line.words().list()
    if words is [_, number, "Jul"] { day = number.to_int() else panic("a day has a number") }
    if words is not ["[", "]", clock, name, verb, ..] { continue }
    hour = clock[..2].to_int() else panic("a job has a time")
    index = plan.fields.find_where(field => field.name == name) else panic("a job has a field")
    speed = words.first_where(word => word.ends_with("°/day"))?.trim_suffix("°/day").to_int()
    expect (verb == "STOP") == (speed is none)
    orders.push((day, hour, index, speed else 0))
  }

  var done = 0
  for hour in 5 * 24..19 * 24 {
    while orders.get(done) is some((on, at, index, speed)) and on * 24 + at == hour {
      speeds[index] = speed
      done += 1
    }

    for i, field in plan.fields {
      expect speeds[i] == farm.travel(field.shifts.get(july(hour / 24)), hour % 24)
    }
  }

  expect done == orders.size
}
