import ./farm { Shift }
import ./plain
import ./samples { ClockHour, SomeDay, SomeFlow, SomeInches, SomeIndex, july, july_at, two_fields }

fn first_dry_day(season: Season) -> (Size, Int)? {
  (index, spot) = try season.first_to_dry()
  (index, spot.hour / 24)
}

test "the forecast follows each change, and each can be undone" {
  var season = Season(two_fields(), july_at(5, 8))
  expect first_dry_day(season) == (1, 5)
  season.enter(:rain(july(6)), "0.4")
  expect first_dry_day(season) == (1, 7)
  season.enter(:setting(0, :first_percent), "55")
  expect first_dry_day(season) == (0, 3)

  expect season.undo() and first_dry_day(season) == (1, 7)
  expect season.undo() and season.farm.value == two_fields()
  expect not season.undo()
}

test "typing what's there already, or what's refused, leaves nothing to undo" {
  var season = Season(two_fields(), july_at(5, 8))
  season.enter(:well, "600")
  expect season.enter(:well, "lots") fails cell.Unsuitable {}
  expect not season.undo()
}

test "thirst that's over isn't what dries out first" {
  var season = Season(two_fields(), july_at(5, 8))
  season.enter(:rain(july(20)), "9")
  season.set_time(july_at(21, 0))
  expect first_dry_day(season) == (0, 28)
}

test "a season that hasn't begun is forecast from its first day" {
  season = Season(two_fields(), july_at(1, 8))
  expect Lookahead(season.farm.value, season.now).thirst_from == 0
    and first_dry_day(season) == (1, 5)
}

test "the forecast grows as later days are selected" {
  var season = Season(two_fields(), july_at(5, 8))
  season.select(season.farm.date_of(500))
  expect season.forecast.weather.size > 500
}

test "a reading or a breakdown is refused until its time has come" {
  (now, is_past) = each((july_at(6, 5, 59), false), (july_at(6, 6), true), (july_at(1, 9), false))
  var season = Season(two_fields(), now)
  seen = each(Cell.reading(0, july(6), 0), Cell.breakdown(0, july(6)))
  season.enter(seen, "0 at 6") catch e { expect e is cell.StillToCome(_) }
  expect (season.farm.value != two_fields()) == is_past
}

type Step =
  | rain(SomeDay, SomeInches?)
  | shift(SomeIndex, SomeDay, Shift?)
  | well(SomeFlow)
  | add_field
  | remove_field(SomeIndex)
  | propose
  | drop
  | accept
  | clear
  | undo
  | clock(SomeDay, ClockHour)

type Steps = List<Step> where it.size <= 12

// The model is the farm, the farms before it, and whether starts are being proposed.
test "after any steps, the farm is as she left it, and the proposal is made from it" (
  steps: Steps,
) {
  set_time_limit(120s)
  var season = Season(two_fields(), july_at(5, 8, 30))
  season.propose()
  var farm = two_fields(), past = List<Farm>(), is_proposing = true, next_hour = 9
  for step in steps {
    (before, revision) = (copy farm, season.revision)
    match step {
      :rain(day, inches) => {
        season.enter(:rain(july(day)), inches.map(typed => "{typed}") else "")
        _ = farm.rain.swap_remove(july(day))
        if inches is some(typed) { farm.rain[july(day)] = typed }
      }
      :shift(index, day, shift) => if index < farm.fields.size {
        text = match shift {
          some(typed) if typed.speed == 0 => "0"
          some(typed) => "{typed.speed} {typed.from}-{typed.to}"
          none => ""
        }

        season.enter(:shift(index, july(day)), text)
        _ = farm.fields[index].shifts.swap_remove(july(day))
        if shift is some(typed) {
          farm.fields[index].shifts[july(day)] = Shift { ..typed, was_proposed: false }
        }
      }
      :well(flow) => {
        season.enter(:well, "{flow}")
        farm.well = flow
      }
      :add_field => {
        season.add_field()
        name = season.farm.fields[farm.fields.size].name
        expect farm.fields.all(field => field.name != name)
        farm.fields.push(Field { name })
      }
      :remove_field(index) => if index < farm.fields.size {
        season.remove_field(index)
        _ = farm.fields.remove(index)
      }
      :propose => {
        season.propose()
        is_proposing = true
      }
      :drop => {
        season.drop_proposal()
        is_proposing = false
      }
      :accept => {
        farm = copy season.shown()
        season.accept_proposal()
        is_proposing = false
      }
      :clear => {
        (left, count) = plain.without_accepted(farm, next_hour)
        expect season.clear_accepted() == count
        farm = left
      }
      :undo => {
        expect season.undo() == not past.is_empty()
        if past.pop() is some(earlier) { farm = earlier }
      }
      :clock(day, hour) => {
        season.set_time(july_at(day, hour, 30))
        next_hour = (day - 5) * 24 + hour + 1
      }
    }

    if farm != before and step is not :undo { past.push(before) }
    expect season.farm.value == farm and (season.revision != revision) == (farm != before)
    expect (season.proposal is not none) == is_proposing
    expect season.shown()
      == if is_proposing {
        planner.propose(farm, (next_hour - 1) / 24, next_hour).planned
      } else {
        farm
      }
  }
}

test "an arm stays put on the days that she parked, whenever starts are proposed" (
  drawn: samples.SomeFarm,
  parked: [(SomeIndex, SomeDay); 4],
  hour: ClockHour,
  is_proposed_first: Bool,
) {
  set_time_limit(120s)
  var season = Season(drawn.farm(), july_at(5, hour))
  if is_proposed_first { season.propose() }
  for (index, day) in parked { season.enter(:shift(index, july(day)), "0") }
  season.propose()
  season.accept_proposal()
  for (index, day) in parked {
    model = plain.follow(season.farm.value, season.farm.fields[index], day - 4)
    expect model.moments[24 * (day - 5)..].all(
      moment => moment.arm == model.moments[24 * (day - 5)].arm
    )
  }
}

test "a proposal that's open follows an edit, a removed field and an undo" {
  var season = Season(two_fields(), july_at(5, 8))
  season.propose()
  first = copy season.shown()
  season.enter(:well, "499")
  expect season.shown() == Farm { ..two_fields(), well: 499 }
  expect season.undo() and season.shown() == first

  season.remove_field(1)
  season.accept_proposal()
  expect season.farm.fields.map(field => field.name) == ["North"]
  expect not season.farm.fields[0].shifts.is_empty()
}

// North's accepted shift on July 6 is from 06:00 to 18:00.
test "clearing leaves the hours of a shift that have begun, and a second time finds nothing" {
  (now, ends) = each<(LocalTime, Int?)>(
    (july_at(5, 23, 59), none),
    (july_at(6, 5, 1), none),
    (july_at(6, 6), none),
    (july_at(6, 6, 1), 7),
    (july_at(6, 17), 17),
    (july_at(6, 17, 1), 18),
    (july_at(6, 23, 59), 18),
    (july_at(7, 0), 18),
  )
  var saved = two_fields()
  saved.fields[0].shifts[july(6)] = Shift { speed: 72, from: 6, to: 18, was_proposed: true }
  var season = Season(saved, now)
  expect season.clear_accepted() == if ends == 18 { 0 } else { 1 }
  expect season.farm.fields[0].shifts.get(july(6))?.to == ends
  expect season.clear_accepted() == 0
}

test "accepted shifts that are ahead are cleared, even before the first day or years away" {
  var saved = two_fields()
  far = time.Date.of(9999, 12, 31) else panic("that's a date")
  for date in [far, july(1), july(3)] {
    saved.fields[0].shifts[date] = Shift { speed: 72, was_proposed: true }
  }

  var season = Season(saved, july_at(2, 8))
  expect season.clear_accepted() == 2 and season.farm.fields[0].shifts.keys() == [july(1)]
}

// Some of a drawn farm's shifts are accepted ones, and some are typed.
test "clearing does what the plain model does, changes no hour so far, and is undone in one step" (
  drawn: samples.SomeFarm,
  day: SomeDay,
  hour: ClockHour,
  is_on_the_hour: Bool,
) {
  set_time_limit(120s)
  before = drawn.farm()
  next_hour = (day - 5) * 24 + hour + if is_on_the_hour { 0 } else { 1 }
  var season = Season(before, july_at(day, hour, if is_on_the_hour { 0 } else { 30 }))
  count = season.clear_accepted()
  after = copy season.farm.value
  expect (after, count) == plain.without_accepted(before, next_hour)
  for i, field in before.fields {
    expect plain.follow(after, after.fields[i], day - 4).moments[..next_hour + 1]
      == plain.follow(before, field, day - 4).moments[..next_hour + 1]
  }

  expect season.undo() == (count > 0) and season.farm.value == before
}

type EarlyDay = Int where 3 <= it <= 8

// The table begins on July 5, and the days are counted from there if it's earlier than that.
fn expect_to_match_taking_turns(typed: Farm, day: EarlyDay, hour: ClockHour) {
  var season = Season(typed, july_at(day, hour, 30))
  season.propose()
  today = max(day - 5, 0)
  turns = plain.taking_turns(typed, (day - 5) * 24 + hour + 1, today + 14)
  expect plain.thirsty_field_days(season.shown(), today) <= plain.thirsty_field_days(turns, today)
}

test "on a tight well, a proposal has no more thirsty days than taking turns" (
  seed: u32,
  day: EarlyDay,
  hour: ClockHour,
) {
  set_time_limit(120s)
  expect_to_match_taking_turns(samples.tight_farm(seed), day, hour)
}

test "on any drawn farm, a proposal has no more thirsty days than taking turns" (
  drawn: samples.SomeFarm,
  day: EarlyDay,
  hour: ClockHour,
) {
  set_time_limit(120s)
  expect_to_match_taking_turns(drawn.farm(), day, hour)
}

test "with corrections past or to come, a proposal has no more thirsty days than taking turns" (
  seed: u32,
  seen: samples.SomeCorrections,
  day: EarlyDay,
  hour: ClockHour,
) {
  set_time_limit(120s)
  expect_to_match_taking_turns(seen.of(samples.tight_farm(seed)), day, hour)
}

type Naming = add | rename(SomeIndex, SomeName) | remove(SomeIndex) | undo
type Namings = List<Naming> where it.size <= 12

// Names in one group are the same but for case, spaces at the ends or how an accent was typed.
const name_groups = [
  ["North", "north", " NORTH "],
  ["Field 1", "field 1", "FIELD 1"],
  ["Field 2", "field 2", "FIELD 2"],
  ["Peña", "PEÑA", "Pen\u{303}a"],
]

type SomeGroup = Int where 0 <= it < 4
type SomeName = (SomeGroup, SomeIndex)

fn is_in_group(name: Str, group: SomeGroup) -> Bool {
  name_groups[group].any(other => other.trim() == name)
}

test "no steps give two fields one name, and a name is refused only if another has it" (
  steps: Namings,
) {
  var season = Season(two_fields(), july_at(5, 8))

  // It begins with a name that `add` might choose too.
  for step in [Naming.rename(1, (1, each(0..3)))] + steps {
    fields = copy season.farm.fields
    match step {
      :add => season.add_field()
      :rename(index, (group, spelling)) => if index < fields.size {
        name = name_groups[group][spelling]
        holder = fields.find_where(field => is_in_group(field.name, group))
        season.enter(:setting(index, :label), name) catch _ {}
        expect season.farm.fields[index].name
          == if holder is none or holder == index { name.trim() } else { fields[index].name }
      }
      :remove(index) => if index < fields.size { season.remove_field(index) }
      :undo => _ = season.undo()
    }

    for group in 0..4 {
      expect season.farm.fields.count(field => is_in_group(field.name, group)) <= 1
    }
  }
}
