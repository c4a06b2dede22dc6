import ./plain
import ./samples { PlanningHour, SomeCorrections, SomeFarm, july, two_fields }

fn days_run(turns: Proposal) -> List<List<Int>> {
  turns.planned.fields.map(field => field.shifts.keys().map(date => Int(date.day)))
}

test "fields take turns as they do in the plain model" (
  drawn: SomeFarm,
  seed: u32,
  from: PlanningHour,
) {
  set_time_limit(120s)
  typed = each(drawn.farm(), samples.tight_farm(seed))
  expect take_turns(typed, from, 14).planned == plain.taking_turns(typed, from, 14)
}

// Most of what's drawn was seen after `from`, so the turns can move the moment when an arm stopped.
test "on a corrected farm, fields take turns as they do in the plain model" (
  seed: u32,
  seen: SomeCorrections,
  from: PlanningHour,
) {
  set_time_limit(120s)
  typed = seen.of(samples.tight_farm(seed))
  expect take_turns(typed, from, 14).planned == plain.taking_turns(typed, from, 14)
}

test "in taking turns, the driest field picks first, from the next midnight, and needs the well all day" {
  var typed = two_fields()
  typed.fields[1].shifts[july(7)] = Shift { speed: 0 }
  typed.fields[0].shifts[july(8)] = Shift { speed: 72, from: 23 }
  expect days_run(take_turns(typed, 1, 5)) == [[8, 7], [7, 6, 9]]
}

test "shifts on full soil are left out, and so are all of a field's if it won't go thirsty" {
  var typed = Farm { ..two_fields(), well: 2000 }
  typed.fields[0].first_percent = 100
  typed.fields[0].flow = 1000
  typed.fields[1].thirsty_below = 0
  turns = take_turns(typed, 0, 14)
  expect days_run(turns).map(days => days.size) == [14, 14]

  // North's last wedge is thirsty from noon on the 17th, and the arm takes five days to get there.
  expect days_run(without_waste(turns, 0, 14, 14)) == [[12, 13, 14, 15, 16], []]
}

// Thirst is added up from the day `since`.
fn expect_no_thirstier_without_waste(typed: Farm, from: PlanningHour, since: Int) {
  today = from / 24
  turns = take_turns(typed, from, today + 14)
  (all, fewer) = (turns.planned, without_waste(turns, today, today + 14, today + 22).planned)
  expect plain.thirsty_field_days(fewer, today) <= plain.thirsty_field_days(all, today)
  for i, field in all.fields {
    expect plain.follow(fewer, fewer.fields[i], today + 22).thirst(from_day: since)
      <= plain.follow(all, field, today + 22).thirst(from_day: since)
  }
}

test "leaving out waste makes no field thirstier" (drawn: SomeFarm, seed: u32, from: PlanningHour) {
  set_time_limit(120s)
  expect_no_thirstier_without_waste(each(drawn.farm(), samples.tight_farm(seed)), from, since: 0)
}

// A shift before a breakdown's fix can change the days that are past, which aren't weighed.
test "on a corrected farm, leaving out waste makes no field thirstier from today on" (
  seed: u32,
  seen: SomeCorrections,
  from: PlanningHour,
) {
  set_time_limit(120s)
  expect_no_thirstier_without_waste(seen.of(samples.tight_farm(seed)), from, since: from / 24)
}
