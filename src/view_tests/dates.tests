// Today, the first day and the selected day, and how the screen speaks of them.
import time
import zone
import ../app { App }
import ../farm
import ../keyboard { down, escape, left, page_down, page_up, right, up }
import ../plain
import ../samples { ClockHour, july, july_at, two_fields }
import ../soil
import ../wording
import ./driver { frame_after, line, open_example, screen_after }

type NearDay = Int where 3 <= it <= 7
type SomeDays = Int where -400 <= it <= 400
type Wander = first_day(SomeDays) | edit_well | undo | move(SomeDays) | today
type Wanders = List<Wander> where it.size <= 6
type SomeHeight = Int where 12 <= it <= 30

fn days_after(date: time.Date, days: Int) -> time.Date {
  date.plus_days(days) else panic("the tests' dates are in this century")
}

test "thirst in the first hour of a first day that's still to come isn't now" {
  august_1 = days_after(july(31), 1)
  (today, when) =
    each((july(11), "Sun 1 Aug 00:00"), (july(31), "Sun 1 Aug 00:00"), (august_1, "now"))
  var app = App(samples.example(), zone.LocalTime { ..july_at(11, 0), date: today })
  screen = frame_after(edit app, "s2027-08-01\r{down.repeat(7)}50\r{escape}").text()
  expect line(screen, "It's thirsty").starts_with("It's thirsty from {when} ")
  expect line(screen, "Water for").ends_with("First to dry: Home Place 350-360°, {when}")
}

// The table begins on July 5. North is thirsty from then on, and South is drawn.
test "the screen speaks of now, and of the next days, only if they are" (
  day: NearDay,
  hour: ClockHour,
  first_percent: soil.Percent,
) {
  set_time_limit(120s)
  var saved = two_fields()
  saved.fields[0].first_percent = 20
  saved.fields[1].first_percent = first_percent
  var app = App(saved, july_at(day, hour, 30))
  present = (day - 5) * 24 + hour
  times = saved.fields.filter_map(field => {
    (dry, _) = try plain.follow(saved, field, 21).dry_spot(max(present, 0), 21 * 24)
    if dry == present {
      "now"
    } else {
      "{wording.day(july(5 + dry / 24))} {(dry % 24).zero_pad(2)}:00"
    }
  })

  screen = frame_after(edit app, "").text()
  expect line(screen, "It's thirsty") == "It's thirsty from {times.join(" ")}"
  expect line(screen, "Water for").ends_with("°, {times[0]}")
  days = if day >= 5 { "next" } else { "first" }
  expect frame_after(edit app, "p").text().contains("of the {days} 14 days")
}

test "t goes back to today" {
  expect screen_after("{down.repeat(300)}t") == screen_after("")
}

test "Page Up and Page Down move by a week, as far as the first day, where r changes nothing" {
  var app = open_example(11)
  for (key, day) in [(page_down, 18), (page_up, 11), (page_up, 5)] {
    _ = frame_after(edit app, key)
    expect app.date() == july(day)
  }

  expect line(frame_after(edit app, "ru").text(), "!") == "! There's nothing to undo."
  expect app.date() == july(5) and app.season.farm.value == samples.example()
}

test "typing a first day selects today even if it's the same day, but a refused one doesn't" {
  (typed, selected) = each(("2027-07-05", 11), ("2027-07-06", 11), ("2027-13-01", 18))
  expect open_example(11, "{page_down}s{typed}\r").date() == july(selected)
}

test "an earlier first day leaves what's typed on its own date" {
  screen = screen_after("1\rs2027-07-04\r{escape}")
  expect line(screen, "Sun 4 Jul").starts_with("Sun 4 Jul ·")
  expect line(screen, "Mon 5 Jul").starts_with("Mon 5 Jul 1.00")
}

test "a later first day keeps the crop use from before it" {
  var app = open_example(9)
  screen = frame_after(edit app, "s2027-07-14\r{escape}").text()
  expect line(screen, "Wed 14 Jul") == "Wed 14 Jul · 0.22 · 75% · 77% · 83%"
  expect line(screen, "Wedge that").ends_with("350-360° 70-80° 80-90°")
  expect line(screen, "It's thirsty")
    .ends_with("Tue 20 Jul 19:00 Sun 18 Jul 10:00 Thu 22 Jul 15:00")
}

test "a changed first day, and nothing else, says to check the soil and arms" {
  reminder = "Check each field's soil and arm for the new first day."
  expect screen_after("s{each("2027-07-04", "2027-07-14")}\r").contains(reminder)
  expect not screen_after("s{each("2027-07-05", "2027-13-01", "{down}800")}\r").contains(reminder)
}

test "a first day in another year shows that year, on the table and the wedges" {
  var app = open_example(11)
  screen = frame_after(edit app, "s2028-07-05\r{escape}").text()
  expect line(screen, "At the end").starts_with("At the end of Wed 5 Jul 2028")
  expect line(screen, "Day").starts_with("Day 2028 Rain")
  expect frame_after(edit app, "w").text().contains("Home Place at the end of Wed 5 Jul 2028, arm")
}

test "across New Year, the table and the sheet show the new year, and the arm keeps running" {
  monday = time.Date.of(2027, 12, 27) else panic("that's a date")
  friday = days_after(monday, 4)
  var north = farm.Field { name: "North" }
  north.shifts[friday] = farm.Shift { speed: 72, from: 18 }
  north.shifts[days_after(friday, 1)] = farm.Shift { speed: 72, to: 6 }
  var saved = farm.Farm { first_day: monday, fields: [north] }
  saved.crop_use[monday] = 0.10
  var app = App(saved, zone.LocalTime { ..july_at(11, 0), date: friday })
  expect frame_after(edit app, "").text().count(each("2027", "2028")) == 0
  expect frame_after(edit app, "{down}c").text().contains("At the end of Sat 1 Jan 2028")

  week = app.sheet_to_save else panic("c makes a sheet")
  expect week.monday == monday
  expect week.text.starts_with("PIVOT SHEET, Mon 27 Dec to Sun 2 Jan 2028\n")
  expect week.text.contains("""
    Fri 31 Dec
      [ ] 18:00  North  START at 72°/day         arm at 0°

    Sat 1 Jan
          00:00  North  keep running at 72°/day  arm at 18°
      [ ] 06:00  North  STOP                     arm at 36°
    """)
}

test "undoing a mistyped year goes back to today, for the rain and the sheet" {
  var app = open_example(11)
  _ = frame_after(edit app, "s2028-07-05\r{each("u{escape}", "{escape}u", "{escape}wu{escape}")}")
  expect app.date() == july(11)

  screen = frame_after(edit app, "{left}{left}2\r{up}c").text()
  expect app.season.farm.rain.keys() == [july(8), july(11)]
  expect screen.contains("First to dry: Quail Run 70-80°, Sun 18 Jul 10:00")
  expect app.sheet_to_save?.monday == july(5)
}

// An edit's time goes with the days that it forecasts.
test "once a mistyped year is undone or retyped, an edit forecasts no more days than before" {
  var app = open_example(11)
  days = app.season.forecast.weather.size
  _ = frame_after(edit app, "s2072-07-05\r{each("u", "{up}2027-07-05\r")}")
  expect app.season.forecast.weather.size == days
  _ = frame_after(edit app, "{escape}1\r")
  expect app.season.forecast.weather.size == days
}

// The model is the selected day, the first day, and the first day before each change.
test "wherever she wanders, the right day is selected, and its year is shown unless it's today's" (
  steps: Wanders,
  height: SomeHeight,
) {
  set_time_limit(120s)
  var app = App(two_fields(), july_at(11, 8))
  var selected = july(11), first = july(5), past = List<time.Date>()
  _ = frame_after(edit app, "{right}{right}")
  for i, step in [Wander.first_day(each(0, 366))] + steps {
    revision = app.season.revision
    match step {
      :first_day(days) => {
        typed = days_after(july(5), days)
        _ = frame_after(edit app, "s{typed}\r{up}{escape}")
        if typed != first { past.push(first) }
        (first, selected) = (typed, july(11))
      }
      :edit_well => {
        _ = frame_after(edit app, "s{down}{700 + i}\r{up}{up}{escape}")
        past.push(first)
      }
      :undo => {
        _ = frame_after(edit app, "u")
        if past.pop() is some(earlier) and earlier != first {
          (first, selected) = (earlier, july(11))
        }
      }
      :move(days) => {
        app.move(down: days)
        selected = days_after(selected, days)
      }
      :today => {
        _ = frame_after(edit app, "t")
        selected = july(11)
      }
    }

    selected = max(selected, first)
    expect app.date() == selected
    for keys in ["w", escape] {
      screen = frame_after(edit app, keys, (80, height)).text()
      expect screen.contains("{selected.year}") == (selected.year != 2027)
    }

    // A change costs what the selected day and today call for, wherever she has been before.
    if app.season.revision != revision {
      expect app.season.forecast.weather.size
        == time.days_between(first, max(selected, july(11))) + 200
    }
  }
}
