// A Session runs the view with no terminal.
import ./farm
import ./keyboard { delete, down, escape, right, up }
import ./plain
import ./samples { july, july_at, two_fields }
import ./view_tests/driver {
  cleared, frame_after, line, open_example, open_two_fields, reopened, screen_after, shifts_from,
  to_acres,
}

test "the keys for readings and breakdowns are listed, and so is the last key" {
  keys = screen_after(each("", "p", "{right}{right}w")).trim_end().lines().last() else ""
  expect keys.contains("b breakdown") and keys.ends_with("q quit")
  expect keys.contains("m reading") == keys.contains("Esc table")
}

test "p proposes starts from the next whole hour, and Esc drops them" {
  screen = screen_after("{right}.12\r{up}p")
  expect screen.contains("With the starts marked +, none of the next 14 days are thirsty.")
  expect line(screen, "Mon 5 Jul").contains("+72° 9-24")
  expect screen_after("p{escape}") == screen_after("")
}

test "proposed starts join the farm only when they're accepted, as one change" {
  var app = open_two_fields()
  _ = frame_after(edit app, "p")
  expect app.season.farm.value == two_fields() and app.season.revision == 0

  proposed = copy app.season.shown()
  expect not frame_after(edit app, "a").text().contains("+72")
  expect app.season.farm.value == proposed and proposed != two_fields()

  _ = frame_after(edit app, "u")
  expect app.season.farm.value == two_fields()
}

test "proposed starts follow each change, and the clock" {
  expect not line(screen_after("p3\r"), "Mon 5 Jul").contains("+")

  var app = open_two_fields()
  _ = frame_after(edit app, "p")
  app.season.set_time(july_at(5, 14, 1))
  expect line(frame_after(edit app, "").text(), "Mon 5 Jul").contains("+72° 15-24")
}

test "it says why nothing is proposed" {
  expect screen_after("{right}0\rp").contains("No start would help yet, and none of the next 14")
  expect screen_after("s{down}400\r{escape}p").contains("North draws more than the well supplies")
}

const nothing_to_clear = "! No accepted starts to clear."

test "x clears the accepted plan wherever the cursor is, and p proposes it again" {
  var app = open_example(11, "pa"), untouched = open_example(11)
  accepted = copy app.season.farm.value
  expect shifts_from(app, 11) == [7, 13, 8]

  moves = each("", "{right.repeat(3)}{up.repeat(4)}", down.repeat(40))
  screen = frame_after(edit app, "{moves}x").text()
  expect line(screen, "Cleared") == cleared(28)
  expect screen.contains("First to dry: Quail Run 190-200°, Wed 14 Jul 14:00")
  expect frame_after(edit app, "t").text() == frame_after(edit untouched, "{moves}t").text()
  expect app.season.farm.value == samples.example()

  _ = frame_after(edit app, "p")
  expect app.season.shown() == accepted
}

test "a second x finds nothing, and one u brings back all that the first cleared" {
  var app = open_example(11, "pa")
  accepted = copy app.season.farm.value
  expect line(frame_after(edit app, "xx").text(), "!") == nothing_to_clear
  _ = frame_after(edit app, "u")
  expect app.season.farm.value == accepted
  expect line(frame_after(edit app, "x").text(), "Cleared") == cleared(28)
}

// Two inches fell on July 13, and she opens the farm the next day.
fn rained_out_example() -> App {
  var app = open_example(11, "pa")
  _ = frame_after(edit app, "{down}{down}2\r")
  reopened(app, july_at(14, 0))
}

test "after rain, x leaves the earlier days, and the sheet stops the pivots" {
  var app = rained_out_example()
  screen = frame_after(edit app, "x").text()
  expect line(screen, "Cleared") == cleared(22)
  expect shifts_from(app, 11).sum() == 6 and shifts_from(app, 14) == [0, 0, 0]
  expect line(screen, "Arm, and").words().filter(word => word.ends_with("°,"))
    == ["42°,", "285°,", "270°,"]
  expect screen.contains("First to dry: Quail Run 70-80°, Tue 20 Jul 08:00")

  _ = frame_after(edit app, "c")
  week = app.sheet_to_save else panic("c makes a sheet")
  (until_tuesday, some(rest)) = week.text.cut_text("Wed 14 Jul") else panic("it has each day")
  tuesday = until_tuesday.cut_text("Tue 13 Jul").1 else panic("it has each day")
  expect tuesday.contains("24:00  Quail Run   STOP") and tuesday.contains("24:00  Section 9   STOP")
  expect rest.count("All pivots are off.") == 5
}

test "a proposal stays open after x, and is worked out again" {
  var app = rained_out_example(), unproposed = rained_out_example()
  screen = frame_after(edit app, "px").text()
  expect line(screen, "Cleared") == "Cleared 22 shifts. Press u to bring them back."
  expect screen.contains("With the starts marked +, none of the next 14 days are thirsty.")
  expect line(screen, "Wed 14 Jul").words().list()[6..].chunks(2).map(cells => Text(cells[0]))
    == ["+72°", "+60°", "·"]

  expect frame_after(edit app, escape).text() == frame_after(edit unproposed, "xt").text()
  expect app.season.farm.value == unproposed.season.farm.value
}

test "x says so if it cleared just one shift" {
  var app = reopened(open_example(11, "pa"), july_at(24, 0))
  screen = frame_after(edit app, "{right.repeat(3)}{delete}x").text()
  expect line(screen, "Cleared") == "Cleared 1 shift. Press p to plan again, or u to bring it back."
  expect shifts_from(app, 24) == [0, 0, 0]
}

test "with a proposal open, x doesn't say to press p" {
  var app = open_example(11, "pa")
  accepted = copy app.season.farm.value
  expect line(frame_after(edit app, "px").text(), "Cleared")
    == "Cleared 28 shifts. Press u to bring them back."
  expect app.season.farm.value == samples.example() and app.season.shown() == accepted

  var later = App(accepted, july_at(24, 0))
  expect line(frame_after(edit later, "{right.repeat(3)}{delete}px").text(), "Cleared")
    == "Cleared 1 shift. Press u to bring it back."
}

test "x leaves a plan that's over, with nothing to save or undo" {
  var app = reopened(open_example(11, "pa"), july_at(25, 0))
  expect line(frame_after(edit app, "x").text(), "!") == nothing_to_clear
  expect shifts_from(app, 11) == [7, 13, 8] and app.season.revision == 0
  expect frame_after(edit app, "u").text().contains("There's nothing to undo.")
}

test "x leaves an accepted shift that she has typed over, kept, repeated or parked" {
  var app = open_example(11, "pa")
  (keys, speed) = each(("45\r", 45), ("60\r", 60), ("\r\r", 60), ("r", 60), ("0\r", 0))
  screen = frame_after(edit app, "{right.repeat(3)}{down.repeat(3)}{keys}x").text()
  expect line(screen, "Cleared") == cleared(27) and shifts_from(app, 11) == [0, 1, 0]
  expect app.season.farm.fields[1].shifts.get(july(14)) == farm.Shift { speed }
}

test "a shift is still an accepted one after a draft that's dropped, or an edit that's undone" {
  var app = open_example(11, "pa")
  keys = each("\r{escape}", "45\ru", "\r\ru", "{delete}u")
  screen = frame_after(edit app, "{right.repeat(3)}{down.repeat(3)}{keys}x").text()
  expect line(screen, "Cleared") == cleared(28)
}

test "in the middle of a day, x stops the running pivots at the next whole hour" {
  var app = reopened(open_example(11, "pa"), july_at(14, 9, 30))
  screen = frame_after(edit app, "xc").text()
  expect line(screen, "Wed 14 Jul").contains("60° 0-10") and shifts_from(app, 15) == [0, 0, 0]
  expect app.sheet_to_save is some(week) and week.text.contains("10:00  Quail Run   STOP")
}

// Each field's Speed on a day that has a Well.
fn speeds_on(screen: Str, day: Str) -> List<Text> {
  cells = line(screen, day).words().list()[6..].split_where(word => word.ends_with("%"))
  cells.first_items(3).map(words => words.join(" "))
}

const cut_at_seven: List<Text> = ["·", "60° 0-7", "90° 0-7"]

// She has cleared the accepted plan at 06:34 on July 14, while two arms were running.
fn cleared_at_dawn() -> App {
  var app = reopened(open_example(11, "pa"), july_at(14, 6, 34))
  screen = frame_after(edit app, "x").text()
  expect line(screen, "Cleared") == cleared(22) and speeds_on(screen, "Wed 14 Jul") == cut_at_seven
  app
}

test "planning afresh in the daytime carries the running arms on, and Esc leaves them" {
  var app = cleared_at_dawn()
  screen = frame_after(edit app, "p").text()
  expect speeds_on(screen, "Wed 14 Jul") == ["·", "+60°", "+90°"]
  expect not line(screen, each("Fri 16 Jul", "Sat 17 Jul")).contains("!")
  expect plain.thirsty_days(app.season.shown(), 9) <= 2
  expect speeds_on(frame_after(edit app, escape).text(), "Wed 14 Jul") == cut_at_seven
}

test "a shift that was carried on is one accepted shift, which x cuts again" {
  var app = cleared_at_dawn()
  screen = frame_after(edit app, "pac").text()
  expect speeds_on(screen, "Wed 14 Jul") == ["·", "60°", "90°"]
  expect line(screen, "Arm, and").words().filter(word => word.ends_with("°,"))
    == ["42°,", "345°,", "0°,"]
  week = app.sheet_to_save else panic("c makes a sheet")
  wednesday = week.text.cut_text("Wed 14 Jul").1?.cut_text("Thu 15 Jul").0 else panic("it has each")
  expect not wednesday.contains("07:00")

  accepted = copy app.season.farm.value
  expect speeds_on(frame_after(edit app, "x").text(), "Wed 14 Jul") == cut_at_seven
  _ = frame_after(edit app, "u")
  expect app.season.farm.value == accepted
}

test "a shift that she has kept isn't carried on" {
  var app = cleared_at_dawn()
  screen = frame_after(edit app, "{right.repeat(3)}\r\rp").text()
  expect speeds_on(screen, "Wed 14 Jul")[1..].join(", ") == "60° 0-7, +90°"
}

test "an arm is carried on only while the well has room" {
  var app = cleared_at_dawn()
  screen = frame_after(edit app, "{right.repeat(2)}72 12-18\rp").text()
  expect speeds_on(screen, "Wed 14 Jul")[1..].join(", ") is "+60°, +90° 0-12" | "+60° 0-12, +90°"
  expect plain.peak_draw(app.season.shown(), july(14)) <= 1600
}

test "an arm that has stopped waits for the next day" {
  var app = cleared_at_dawn()
  app.season.set_time(july_at(14, 7, 1))
  expect speeds_on(frame_after(edit app, "p").text(), "Wed 14 Jul")[1..] == cut_at_seven[1..]
}

test "x clears nothing from the setup or the wedges" {
  var app = open_example(11, "pa")
  _ = frame_after(edit app, each("sx", "s{to_acres}x", "{right}{right}wx"))
  expect shifts_from(app, 11) == [7, 13, 8]
}

test "x is listed with the table's keys, whether or not starts are proposed" {
  keys = screen_after(each("", "p")).trim_end().lines().last() else ""
  expect keys.contains("x clear") and keys.ends_with("q quit")
}

fn any_deed() -> Text { each<Text>("p", "a", "x", "u", "s{to_acres}xy") }

test "after any three deeds, a key that a message names does what the message says" {
  set_time_limit(120s)
  var app = open_example(11, "pa")
  for keys in [any_deed(), any_deed(), any_deed()] {
    before = copy app.season.farm.value
    _ = frame_after(edit app, keys)
    some(:done(message)) = app.notice else continue
    for key in message.words().filter(word => word is "p" | "u" | "c") {
      var obeyed = copy app
      _ = frame_after(edit obeyed, key)
      expect match key {
        "p" => obeyed.season.proposal is not none
        "u" => obeyed.season.farm.value == before
        else => obeyed.sheet_to_save is not none
      }
    }
  }
}

test "no keys on any screen size make it panic" (choices: List<u8>, width: u8, height: u8) {
  set_time_limit(120s)
  var app = open_two_fields(), session = ui.Session.new((Int(width), Int(height)))
  _ = session.render((edit provider) => with ui.View = edit provider { show(edit app) })
  for choice in choices[..min(choices.size, 60)] {
    events = session.active_events()
    session.send_event(events[choice % events.size])
    _ = session.render((edit provider) => with ui.View = edit provider { show(edit app) })
  }
}
