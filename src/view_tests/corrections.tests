// Correcting the table by probe readings and breakdowns.
import ../app { App }
import ../keyboard { backspace, delete, down, escape, left, right, up }
import ../samples
import ./driver { frame_after, line, open_example }

// The keys from the rain of July 10 to this field's July 9.
fn to_july_9(index: Size) -> Text { "{right.repeat(2 + index)}{up}" }

// Moves to a wedge on the wedges screen, and returns the screen once the keys are typed there.
fn on_wedge(edit app: App, wedge: Int, keys: Str) -> Text {
  frame_after(edit app, "{down.repeat((wedge - app.wedge + 36) % 36)}{keys}", (80, 44)).text()
}

// A column of the wedges screen, on a screen that's tall enough for them all.
fn wedge_column(screen: Str, column: Int) -> List<Text> {
  List.filled_by(36, i => Text(line(screen, "{i * 10}-{i * 10 + 10}°").words().list()[column]))
}

fn probed_example(index: Size, wedge: Int, reading: Str) -> App {
  var app = open_example(10, "{to_july_9(index)}w")
  _ = on_wedge(edit app, wedge, "m{reading}\r")
  app
}

fn broken_example() -> App {
  var app = open_example(10, to_july_9(0))
  screen = frame_after(edit app, "{each("", "w")}b250 at 6\r").text()
  expect line(screen, "Stopped") == "Stopped Thu 8 Jul 11:20."
  _ = frame_after(edit app, escape)
  app
}

test "one reading corrects the whole field from its hour on" {
  var app = probed_example(2, 0, "60 at 6")
  wedges = on_wedge(edit app, 0, "")
  expect wedge_column(wedges, 1).all(has => has == "2.85")
  expect line(wedges, "0-10°").starts_with("0-10° 2.85 5.00 57% 60% at 06:00")
  expect wedges.count("% at ") == 1 and line(wedges, "Corrected") == "Corrected by probes: -1.03 in"

  day_before = on_wedge(edit app, 0, left)
  expect line(day_before, "Corrected").ends_with(" 0.00 in") and not day_before.contains("% at ")
  expect line(on_wedge(edit app, 0, right.repeat(2)), "Corrected").ends_with("-1.03 in")

  screen = frame_after(edit app, escape).text()
  expect line(screen, "Thu 8 Jul").ends_with("· 77%")
    and line(screen, "Fri 9 Jul").ends_with("· *57%")
  expect line(screen, "Sat 10 Jul").ends_with("· 53%") and screen.count("*") == 1
  expect screen.contains("First to dry: Section 9 80-90°, Sun 11 Jul 18:00")
  expect line(frame_after(edit app, "p").text(), "Sat 10 Jul").contains("+90°")
}

test "each wedge follows the nearest reading, and an empty answer removes one" {
  var app = probed_example(2, 0, "60 at 6")
  expect wedge_column(on_wedge(edit app, 18, "m90 at 12\r"), 3)
    == List.filled_by(36, i => Text(if 10 <= i <= 27 { "88%" } else { "57%" }))

  expect line(on_wedge(edit app, 18, "m"), ">").starts_with("> 90 at 12 ")
  _ = frame_after(edit app, "{backspace.repeat(8)}\r")
  expect not on_wedge(edit app, 0, "m{backspace.repeat(7)}\r").contains("Corrected")
  var untouched = open_example(10, to_july_9(2))
  expect frame_after(edit app, escape).text() == frame_after(edit untouched, "").text()
  expect app.season.farm.value == samples.example()
}

test "a dry reading takes the same inches from sand, and the sheet warns of it" {
  var app = probed_example(1, 19, "45 at 24")
  wedges = on_wedge(edit app, 19, "")
  expect [19, 7, 0].map(i => wedge_column(wedges, 1)[i]) == ["1.89", "0.70", "2.87"]
  expect line(wedges, "Corrected") == "Corrected by probes: -1.16 in"

  screen = frame_after(edit app, "{escape}c").text()
  expect line(screen, "Fri 9 Jul").contains("60° *!25%")
    and line(screen, "Thu 8 Jul").contains("60° 66%")
  expect app.sheet_to_save is some(week)
    and week.text.contains("  ! Quail Run is thirsty, starting with 70-80°.\n\nSat 10 Jul")
}

test "a wet reading stops at full, and none of it is lost water" {
  var app = probed_example(1, 19, "100 at 24")
  wedges = on_wedge(edit app, 19, "")
  expect wedge_column(wedges, 3).all(soil => soil == "100%")
  expect line(wedges, "Corrected") == "Corrected by probes: +0.54 in"

  screen = frame_after(edit app, escape).text()
  expect line(screen, "Arm, and").contains("60°, 0.58 in")
  expect line(screen, "Fri 9 Jul").contains("60° *66%")
    and line(screen, "Sat 10 Jul").contains("0-18 92%")
}

test "a reading that's out of range or still to come is refused" {
  var app = open_example(10, to_july_9(0))
  slip = frame_after(edit app, "wm{each("101 at 6", "60 at 0", "60 at 25")}\r").text()
  expect line(slip, "!").contains("60 at 6 is 60% full")
  early = frame_after(edit app, "{escape}{right}m60 at 6\r").text()
  expect line(early, "!") == "! That time is still to come."
  expect app.season.farm.value == samples.example()
}

test "a reading can be undone, and a number typed after one is for the soil again" {
  var app = probed_example(2, 0, "60 at 6")
  _ = frame_after(edit app, each("um{escape}3\r", "u3\r"))
  expect app.season.farm.fields[2].readings.is_empty()
  expect app.season.farm.fields[2].capacities[0] == 3
}

test "a breakdown puts the arm back, and marks the shifts that lost time" {
  var app = broken_example()
  screen = frame_after(edit app, "").text()
  expect line(screen, "Wed 7 Jul").contains(" 1550 72° ")
    and line(screen, "Thu 8 Jul").contains(" 1550 x72° ")
  expect line(screen, "Fri 9 Jul").contains(" 1550 x72° 0-14 ")
  expect line(screen, "Arm, and").contains("far 274°, 0.38 in")
  expect line(frame_after(edit app, up).text(), "Arm, and").contains("far 250°")

  _ = frame_after(edit app, "{down}w")
  expect [27, 30].map(i => wedge_column(on_wedge(edit app, 0, ""), 3)[i]) == ["83%", "69%"]
  expect line(on_wedge(edit app, 0, "b"), ">").starts_with("> 250 at 6 ")
  expect wedge_column(on_wedge(edit app, 0, "{backspace.repeat(8)}\r"), 3)[30] == "97%"
  expect app.season.farm.value == samples.example()
}

test "a breakdown that a later edit puts out of reach is kept, but doesn't count" {
  var app = broken_example()
  counting = frame_after(edit app, "").text()
  screen = frame_after(edit app, "{up.repeat(3)}{delete}{down.repeat(3)}").text()
  expect line(screen, "Fri 9 Jul").contains(" ?72° 0-14 ") and not screen.contains("x72")
  expect line(screen, "Arm, and").contains("far 258°")
  expect frame_after(edit app, "u").text() == counting.replace(app.cell().hint(), "Undone.")
}

test "a breakdown that's out of reach, out of range or still to come is refused" {
  (keys, reason) = each(
    ("b340 at 20", "The arm didn't reach 340°."),
    ("b{each("360 at 6", "250")}", "Where the arm stood: 250 at 6 is 250°"),
    ("{down}b60 at 6", "That time is still to come."),
    ("{left}b", "Move to a field's column"),
  )
  var app = open_example(10, to_july_9(0))
  screen = frame_after(edit app, if keys.ends_with("b") { keys } else { "{keys}\r" }).text()
  expect line(screen, "!").starts_with("! {reason}") and app.season.farm.value == samples.example()
}
