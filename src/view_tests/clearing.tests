// Clearing the accepted shifts with x.
import ../app { App }
import ../farm
import ../keyboard { delete, down, escape, right, up }
import ../samples { july, july_at }
import ./driver { cleared, frame_after, line, open_example, reopened, shifts_from, to_acres }

const nothing_to_clear = "! No accepted starts to clear."

// Two inches fell on July 13, and she opens the farm the next day.
fn rained_out_example() -> App {
  var app = open_example(11, "pa")
  _ = frame_after(edit app, "{down}{down}2\r")
  reopened(app, july_at(14, 0))
}

test "x clears the accepted plan wherever the cursor is, and p proposes it again" {
  var app = open_example(11, "pa"), untouched = open_example(11)
  accepted = copy app.season.farm.value
  expect shifts_from(app, 11) == [7, 13, 8]

  moves = each("", "{right.repeat(3)}{up.repeat(4)}", down.repeat(40))
  screen = frame_after(edit app, "{moves}x").text()
  expect line(screen, "Cleared") == cleared(28)
  expect screen.contains("First to dry: Quail Run 190-200°, Wed 14 Jul 14:00")
  expect frame_after(edit app, "t").text() == frame_after(edit untouched, "{moves}t").text()
  expect app.season.farm.value == samples.example()

  _ = frame_after(edit app, "p")
  expect app.season.shown() == accepted
}

test "a second x finds nothing, and one u brings back all that the first cleared" {
  var app = open_example(11, "pa")
  accepted = copy app.season.farm.value
  expect line(frame_after(edit app, "xx").text(), "!") == nothing_to_clear
  _ = frame_after(edit app, "u")
  expect app.season.farm.value == accepted
  expect line(frame_after(edit app, "x").text(), "Cleared") == cleared(28)
}

test "x says so if it cleared just one shift" {
  var app = reopened(open_example(11, "pa"), july_at(24, 0))
  screen = frame_after(edit app, "{right.repeat(3)}{delete}x").text()
  expect line(screen, "Cleared") == "Cleared 1 shift. Press p to plan again, or u to bring it back."
  expect shifts_from(app, 24) == [0, 0, 0]
}

test "x leaves a plan that's over, with nothing to save or undo" {
  var app = reopened(open_example(11, "pa"), july_at(25, 0))
  expect line(frame_after(edit app, "x").text(), "!") == nothing_to_clear
  expect shifts_from(app, 11) == [7, 13, 8] and app.season.revision == 0
  expect frame_after(edit app, "u").text().contains("There's nothing to undo.")
}

test "after rain, x leaves the earlier days, and the sheet stops the pivots" {
  var app = rained_out_example()
  screen = frame_after(edit app, "x").text()
  expect line(screen, "Cleared") == cleared(22)
  expect shifts_from(app, 11).sum() == 6 and shifts_from(app, 14) == [0, 0, 0]
  expect line(screen, "Arm, and").words().filter(word => word.ends_with("°,"))
    == ["42°,", "285°,", "270°,"]
  expect screen.contains("First to dry: Quail Run 70-80°, Tue 20 Jul 08:00")

  _ = frame_after(edit app, "c")
  week = app.sheet_to_save else panic("c makes a sheet")
  (until_tuesday, some(rest)) = week.text.cut_text("Wed 14 Jul") else panic("it has each day")
  tuesday = until_tuesday.cut_text("Tue 13 Jul").1 else panic("it has each day")
  expect tuesday.contains("24:00  Quail Run   STOP") and tuesday.contains("24:00  Section 9   STOP")
  expect rest.count("All pivots are off.") == 5
}

test "in the middle of a day, x stops the running pivots at the next whole hour" {
  var app = reopened(open_example(11, "pa"), july_at(14, 9, 30))
  screen = frame_after(edit app, "xc").text()
  expect line(screen, "Wed 14 Jul").contains("60° 0-10") and shifts_from(app, 15) == [0, 0, 0]
  expect app.sheet_to_save is some(week) and week.text.contains("10:00  Quail Run   STOP")
}

test "a proposal stays open after x, and is worked out again" {
  var app = rained_out_example(), unproposed = rained_out_example()
  screen = frame_after(edit app, "px").text()
  expect line(screen, "Cleared") == "Cleared 22 shifts. Press u to bring them back."
  expect screen.contains("With the starts marked +, none of the next 14 days are thirsty.")
  expect line(screen, "Wed 14 Jul").words().list()[6..].chunks(2).map(cells => Text(cells[0]))
    == ["+72°", "+60°", "·"]

  expect frame_after(edit app, escape).text() == frame_after(edit unproposed, "xt").text()
  expect app.season.farm.value == unproposed.season.farm.value
}

test "with a proposal open, x doesn't say to press p" {
  var app = open_example(11, "pa")
  accepted = copy app.season.farm.value
  expect line(frame_after(edit app, "px").text(), "Cleared")
    == "Cleared 28 shifts. Press u to bring them back."
  expect app.season.farm.value == samples.example() and app.season.shown() == accepted

  var later = App(accepted, july_at(24, 0))
  expect line(frame_after(edit later, "{right.repeat(3)}{delete}px").text(), "Cleared")
    == "Cleared 1 shift. Press u to bring it back."
}

test "x leaves an accepted shift that she has typed over, kept, repeated or parked" {
  var app = open_example(11, "pa")
  (keys, speed) = each(("45\r", 45), ("60\r", 60), ("\r\r", 60), ("r", 60), ("0\r", 0))
  screen = frame_after(edit app, "{right.repeat(3)}{down.repeat(3)}{keys}x").text()
  expect line(screen, "Cleared") == cleared(27) and shifts_from(app, 11) == [0, 1, 0]
  expect app.season.farm.fields[1].shifts.get(july(14)) == farm.Shift { speed }
}

test "a shift is still an accepted one after a draft that's dropped, or an edit that's undone" {
  var app = open_example(11, "pa")
  keys = each("\r{escape}", "45\ru", "\r\ru", "{delete}u")
  screen = frame_after(edit app, "{right.repeat(3)}{down.repeat(3)}{keys}x").text()
  expect line(screen, "Cleared") == cleared(28)
}

test "x clears nothing from the setup or the wedges" {
  var app = open_example(11, "pa")
  _ = frame_after(edit app, each("sx", "s{to_acres}x", "{right}{right}wx"))
  expect shifts_from(app, 11) == [7, 13, 8]
}
