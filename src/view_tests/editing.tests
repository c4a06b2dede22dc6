// Typing, repeating, clearing and undoing in the table of days.
import ../app { App }
import ../farm
import ../keyboard { backspace, delete, down, escape, right, up }
import ../samples { SomeFarm, july, july_at }
import ./driver { frame_after, line, open_example, open_two_fields, screen_after }

type SomeColumn = Int where 0 <= it <= 4

// Types 0 for the example's Quail Run on July 13, and repeats it on the 14th.
fn park_quail_run(edit app: App) -> Text {
  frame_after(edit app, "{right.repeat(3)}{down.repeat(4)}0\rr{up}").text()
}

// The rain, the crop use or a field's shift, as the table has it.
fn shown_in(app: App, column: Int, day: Int) -> (farm.Inches?, farm.Shift?) {
  weather = app.season.forecast.weather[day - 5]
  match column {
    0 => (weather.rain, none)
    1 => (weather.crop_use, none)
    else => (none, app.season.shown().fields[column - 2].shifts.get(july(day)))
  }
}

test "rain, crop use and speeds are typed into the table" {
  screen = screen_after("1.5\r{right}.3\r{right}72 6-\rt")
  expect line(screen, "Mon 5 Jul") == "Mon 5 Jul 1.50 0.20 · 81% · 71%"
  expect line(screen, "Wed 7 Jul") == "Wed 7 Jul · 0.30 500 72° 6-24 88% · 84%"
}

test "a slip stays to be mended, and Esc drops it" {
  expect screen_after("150\r").contains("! Inches of rain")
  expect line(screen_after("150\r\x7f\x7f\r"), "Mon 5 Jul").starts_with("Mon 5 Jul 1.00")
  expect screen_after("150\r{escape}") == screen_after("")
}

test "Up and Down keep what's typed and move on, unless it's refused" {
  var app = open_example(11, "0.5{up}")
  expect app.season.farm.rain.get(july(11)) == 0.5 and app.date() == july(10)

  screen = frame_after(edit app, "150{down}").text()
  expect screen.contains("! Inches of rain") and line(screen, ">").starts_with("> 150 ")
  expect app.date() == july(10)

  _ = frame_after(edit app, "{escape}{down}{backspace}")
  expect app.season.farm.value == samples.example()
}

test "r repeats the day above, Delete clears and u undoes" {
  var app = open_two_fields()
  _ = frame_after(edit app, "{right}{right}60\rrrr{up}{delete}{up}{delete}u")
  expect app.season.farm.fields[0].shifts.keys() == [july(5), july(6), july(7)]
}

test "r under a proposed shift repeats it, and doesn't clear her own" {
  var app = open_two_fields()
  app.season.enter(:shift(1, july(7)), "60")
  screen = frame_after(edit app, "p{right}{right}{right}{down}{down}").text()
  expect line(screen, "Tue 6 Jul").contains("+72°")
  _ = frame_after(edit app, "r")
  expect app.season.farm.fields[1].shifts.get(july(7)) == farm.Shift { speed: 72 }
}

test "r and Enter start from what the table shows, with or without proposed starts" (
  drawn: SomeFarm,
  is_proposing: Bool,
  column: SomeColumn,
  day: samples.SomeDay,
) {
  set_time_limit(120s)
  var app = App(drawn.farm(), july_at(5, 0))
  keys = "{if is_proposing { "p" } else { "" }}{right.repeat(column)}{down.repeat(day - 5)}"
  _ = frame_after(edit app, keys)
  shown = shown_in(app, column, day)

  // Each keeps it in a cell: Enter in the same one, and r in the one below.
  (keeping, kept_on) = each(("\r\r", day), ("{down}r", day + 1))
  _ = frame_after(edit app, keeping)
  app.season.drop_proposal()
  as_typed = shown.1.map(shift => farm.Shift { ..shift, was_proposed: false })
  expect shown_in(app, column, kept_on) == (shown.0, as_typed)
}

test "a parked day shows as one, and is cleared and undone like any shift" {
  var app = open_example(9)
  screen = park_quail_run(edit app)
  expect line(screen, "Tue 13 Jul") == "Tue 13 Jul · 0.22 · 53% parked 53% · 61%"
  expect line(screen, "Wed 14 Jul") == "Wed 14 Jul · 0.22 · !48% parked !47% · 56%"

  expect line(frame_after(edit app, delete).text(), "Wed 14 Jul").contains("!48% · !47%")
  expect line(frame_after(edit app, "u").text(), "Wed 14 Jul").contains("parked")
  refused = frame_after(edit app, "0 6-18\r").text()
  expect refused.contains("! Degrees a day") and line(refused, "Wed 14 Jul").contains("parked")
}

test "no start is proposed on a day that she parked" {
  var app = open_example(9)
  _ = park_quail_run(edit app)
  _ = frame_after(edit app, "pa")
  for day in [13, 14] {
    expect not app.season.farm.fields[1].is_running(july(day), each(0, 23))
  }
}
