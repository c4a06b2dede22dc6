import ./plain
import ./samples { SomeCorrections, SomeFarm, july, two_fields }

test "a week's sheet" {
  var plan = two_fields()
  plan.fields[1].shifts = Map.of_pairs([
    (july(5), Shift { speed: 72, from: 6 }),
    (july(6), Shift { speed: 72 }),
    (july(7), Shift { speed: 48, to: 12 }),
  ])
  plan.fields[0].shifts[july(7)] = Shift { speed: 96, from: 12 }
  plan.fields[0].shifts[july(11)] = Shift { speed: 96, from: 18 }
  plan.fields[1].shifts[july(11)] = Shift { speed: 24, from: 20, to: 22 }
  expect for_week(plan, july(each(5, 11))).text == """
    PIVOT SHEET, Mon 5 Jul to Sun 11 Jul 2027
    The well supplies 600 gal/min. Stop a pivot before you start the next.
    Arm bearings are clockwise from north. Leave each arm where it stops.
    A pivot that the next sheet starts at 00:00 on Monday needn't stop on Sunday.

    Mon 5 Jul
      [ ] 06:00  South  START at 72°/day         arm at 0°

    Tue 6 Jul
          00:00  South  keep running at 72°/day  arm at 54°

    Wed 7 Jul
      [ ] 00:00  South  CHANGE SPEED to 48°/day  arm at 126°
      [ ] 12:00  South  STOP                     arm at 150°
      [ ] 12:00  North  START at 96°/day         arm at 0°
      [ ] 24:00  North  STOP                     arm at 48°

    Thu 8 Jul
      All pivots are off.

    Fri 9 Jul
      All pivots are off.

    Sat 10 Jul
      All pivots are off.
      ! South is thirsty, starting with 350-360°.

    Sun 11 Jul
      [ ] 18:00  North  START at 96°/day         arm at 48°
      [ ] 20:00  South  START at 24°/day         arm at 150°
      [ ] 22:00  South  STOP                     arm at 152°
      [ ] 24:00  North  STOP                     arm at 72°
      ! These pivots need 1000 gal/min, which is more than the well has.
      ! South is thirsty, starting with 350-360°.

    """
}

test "a sheet leaves out the days before the table's first" {
  var plan = Farm { ..two_fields(), first_day: july(9) }
  for day in 8..10 { plan.fields[0].shifts[july(day)] = Shift { speed: 72 } }
  text = for_week(plan, july(9)).text
  expect not text.contains("Thu 8 Jul") and text.contains("START at 72°/day         arm at 0°")
}

test "a pivot is stopped, though its Monday was cleared after Sunday's sheet went out" {
  var plan = two_fields()
  for day in [11, 12] { plan.fields[0].shifts[july(day)] = Shift { speed: 72 } }
  this_week = for_week(plan, july(11)).text
  _ = plan.fields[0].shifts.swap_remove(july(12))
  plan.fields[1].shifts[july(12)] = Shift { speed: 72 }
  expect (this_week + for_week(plan, july(12)).text).contains("North  STOP")
}

test "a pivot is started, though its Monday was typed after Sunday's sheet went out" {
  var plan = two_fields()
  plan.fields[0].shifts[july(11)] = Shift { speed: 72 }
  expect for_week(plan, july(11)).text.contains("24:00  North  STOP")
  plan.fields[0].shifts[july(12)] = Shift { speed: 72 }
  expect for_week(plan, july(12)).text.contains("00:00  North  START")
}

test "on a sheet, a parked day is like an empty one" {
  var plan = two_fields()
  for day in [6, 8] { plan.fields[0].shifts[july(day)] = Shift { speed: 72 } }
  without = for_week(plan, july(5))
  plan.fields[0].shifts[july(each(5, 7, 11))] = Shift { speed: 0 }
  expect for_week(plan, july(5)) == without
}

// A line for one pivot. `verb` is its order's first word, and a stop's `speed` is 0.
data Order { hour: Int, index: Size, verb: Text, speed: Int, bearing: Int }

// What's printed under a day of July. `notes` has the lines that aren't orders.
data Page { day: Int, orders: List<Order> = [], notes: List<Text> = [] }

fn read_order(plan: Farm, line: Str) -> Order? {
  words = line.trim().trim_prefix("[ ]").words().list()
  [clock, name, verb, .., "arm", "at", bearing] = words else return none
  speed = words.first_where(word => word.ends_with("°/day"))?.trim_suffix("°/day").to_int()
  expect (verb == "STOP") == (speed is none) and (verb == "keep") != line.contains("[ ]")
  Order {
    hour: clock.trim_suffix(":00").to_int() else panic("a job has a time"),
    index: plan.fields.find_where(field => field.name == name) else panic("a job has a field"),
    verb,
    speed: speed else 0,
    bearing: bearing.trim_suffix("°").to_int() else panic("a job has a bearing"),
  }
}

// Reads the sheets for July 5 to 18. The first was made when the farm was `earlier`.
fn read_two_weeks(earlier: Farm, plan: Farm) -> List<Page> {
  var pages = List<Page>()
  for line in (for_week(earlier, july(5)).text + for_week(plan, july(12)).text).lines() {
    if line.words().list() is [_, number, "Jul"] {
      pages.push(Page { day: number.to_int() else panic("a day has a number") })
    } else if read_order(plan, line) is some(order) {
      pages[pages.size - 1].orders.push(order)
    } else if line.starts_with(" ") {
      pages[pages.size - 1].notes.push(line.trim())
    }
  }

  expect pages.map(page => page.day)
    == List.filled_by(19 - plan.first_day.day, i => plan.first_day.day + i)
  pages
}

type SomeFirstDay = Int where 5 <= it <= 11

fn named_farm(drawn: SomeFarm, first_day: SomeFirstDay) -> Farm {
  var plan = Farm { ..drawn.farm(), first_day: july(first_day) }
  for i, edit field in plan.fields { field.name = "F{i}" }
  plan
}

// The crew has only the printed words. It turns pivots on and off as they say, and checks each
// bearing against where the arm has really got to.
fn expect_crew_to_run(plan: Farm, pages: [Page]) {
  var speeds = [0; 3], steps = plan.fields.map(field => field.first_bearing * 24)
  for page in pages {
    expect page.orders.map(order => order.hour).is_sorted()
      and page.orders.all(order => 0 <= order.hour <= 24)
    for hour in 0..=24 {
      orders = page.orders.filter(order => order.hour == hour)

      // The well is freed before it's needed.
      expect orders.map(order => order.verb != "STOP").is_sorted()
      for order in orders {
        expect order.bearing == steps[order.index] / 24 % 360
        expect (order.verb == "START") == (speeds[order.index] == 0)
        expect (order.verb == "keep") == (speeds[order.index] == order.speed)
        speeds[order.index] = order.speed
      }

      if hour == 24 { break }
      for i, field in plan.fields {
        shift = field.shifts.get(july(page.day))
        expect speeds[i]
          == if shift is some(work) and work.from <= hour < work.to { work.speed } else { 0 }
        expect speeds[i] == 0 or page.orders.any(order => order.index == i)
        steps[i] += speeds[i]
      }
    }
  }
}

test "a crew that follows the sheets runs exactly what's in the table" (
  drawn: SomeFarm,
  first_day: SomeFirstDay,
) {
  plan = named_farm(drawn, first_day)
  expect_crew_to_run(plan, read_two_weeks(plan, plan))
}

// Drawn shifts seldom meet at midnight, so one field's Sunday and Monday are tried in every way.
test "the crew runs what's in the table, however next week changed between the sheets" (
  drawn: SomeFarm,
  other: SomeFarm,
) {
  set_time_limit(120s)
  var plan = named_farm(drawn, 5)
  plan.fields[0].shifts[july(11)] = Shift { speed: 72, to: each(23, 24) }
  plan.fields[0].shifts[july(12)] = Shift { speed: each(48, 72), from: each(0, 1) }

  var earlier = copy plan
  for i, edit field in earlier.fields {
    field.shifts.retain((date, _) => date < july(12))
    for (day, shift) in other.fields[i].shifts {
      if day >= 12 { field.shifts[july(day)] = shift }
    }
  }

  earlier.fields[0].shifts[july(12)] = Shift { speed: 72, from: each(0, 1) }
  expect_crew_to_run(plan, read_two_weeks(earlier, plan))
}

test "a sheet warns of every overdrawn well, breakdown and thirsty field, and of nothing else" (
  drawn: SomeFarm,
  seen: SomeCorrections,
  first_day: SomeFirstDay,
) {
  plan = seen.of(named_farm(drawn, first_day))
  stops = plan.fields.map(field => plain.stoppages(plan, field))
  models = plan.fields.map(field => plain.follow(plan, field, 14))
  for day, page in read_two_weeks(plan, plan) {
    var expected = List<Text>()
    peak = plain.peak_draw(plan, july(page.day))
    if peak == 0 { expected.push("All pivots are off.") }
    if peak > plan.well {
      expected.push("! These pivots need {peak} gal/min, which is more than the well has.")
    }

    for i, field in plan.fields {
      if not stops[i].any(stop => (stop.fixed - 1) / 24 == day) { continue }
      stood = field.breakdowns[july(page.day)]
      expected.push("! F{i} stood at {stood.bearing}° until {stood.hour.zero_pad(2)}:00.")
    }

    for i, model in models {
      (_, wedge) = model.dry_spot_on(day) else continue
      expected.push("! F{i} is thirsty, starting with {wedge * 10}-{wedge * 10 + 10}°.")
    }

    expect page.notes == expected
  }
}

test "corrections leave the starts and stops alone, and the bearings are the true ones" (
  drawn: SomeFarm,
  seen: SomeCorrections,
  first_day: SomeFirstDay,
) {
  typed = named_farm(drawn, first_day)
  plan = seen.of(typed)
  models = plan.fields.map(field => plain.follow(plan, field, 14))
  pages = read_two_weeks(plan, plan)
  for day, page in read_two_weeks(typed, typed) {
    expect pages[day].orders == page.orders.map(order => {
      Order { ..order, bearing: models[order.index].moments[24 * day + order.hour].arm / 24 }
    })
  }
}

test "a breakdown is on the day of its fix, for as long as it counts" {
  var plan = samples.example()
  plan.fields[0].breakdowns[july(9)] = farm.Breakdown { bearing: 250, hour: 6 }
  expect for_week(plan, july(9)).text.contains("""
    Fri 9 Jul
          00:00  Home Place  keep running at 72°/day  arm at 250°
          00:00  Quail Run   keep running at 60°/day  arm at 0°
      [ ] 14:00  Home Place  STOP                     arm at 274°
      ! Home Place stood at 250° until 06:00.

    Sat 10 Jul
    """)

  _ = plan.fields[0].shifts.swap_remove(july(6))
  expect not for_week(plan, july(9)).text.contains("stood at")
}

test "a well that's used to the last gallon gets no warning" {
  var plan = Farm { ..two_fields(), well: each(499, 500) }
  plan.fields[0].shifts[july(5)] = Shift { speed: 72 }
  expect for_week(plan, july(5)).text.contains("more than the well has") == (plan.well == 499)
}
