// Proposing and accepting starts, and carrying on the arms that are running.
import ../app { App }
import ../farm
import ../keyboard { delete, down, escape, right, up }
import ../plain
import ../samples { july, july_at, two_fields }
import ./driver {
  cleared, frame_after, line, open_example, open_two_fields, reopened, screen_after,
}

const cut_at_seven: List<Text> = ["·", "60° 0-7", "90° 0-7"]

// Each field's Speed on a day that has a Well.
fn speeds_on(screen: Str, day: Str) -> List<Text> {
  cells = line(screen, day).words().list()[6..].split_where(word => word.ends_with("%"))
  cells.first_items(3).map(words => words.join(" "))
}

// She has cleared the accepted plan at 06:34 on July 14, while two arms were running.
fn cleared_at_dawn() -> App {
  var app = reopened(open_example(11, "pa"), july_at(14, 6, 34))
  screen = frame_after(edit app, "x").text()
  expect line(screen, "Cleared") == cleared(22) and speeds_on(screen, "Wed 14 Jul") == cut_at_seven
  app
}

// The same, once she has planned afresh and moved to Quail Run's shift, which is carried on.
fn on_carried_shift() -> App {
  var app = cleared_at_dawn()
  expect quail_run_after(edit app, "p{right.repeat(3)}") == "+60°"
  app
}

// Types the keys, and returns Quail Run's Speed on July 14.
fn quail_run_after(edit app: App, keys: Str) -> Text {
  speeds_on(frame_after(edit app, keys).text(), "Wed 14 Jul")[1]
}

test "p proposes starts from the next whole hour, and Esc drops them" {
  screen = screen_after("{right}.12\r{up}p")
  expect screen.contains("With the starts marked +, none of the next 14 days are thirsty.")
  expect line(screen, "Mon 5 Jul").contains("+72° 9-24")
  expect screen_after("p{escape}") == screen_after("")
}

test "proposed starts join the farm only when they're accepted, as one change" {
  var app = open_two_fields()
  _ = frame_after(edit app, "p")
  expect app.season.farm.value == two_fields() and app.season.revision == 0

  proposed = copy app.season.shown()
  expect not frame_after(edit app, "a").text().contains("+72")
  expect app.season.farm.value == proposed and proposed != two_fields()

  _ = frame_after(edit app, "u")
  expect app.season.farm.value == two_fields()
}

test "proposed starts follow each change, and the clock" {
  expect not line(screen_after("p3\r"), "Mon 5 Jul").contains("+")

  var app = open_two_fields()
  _ = frame_after(edit app, "p")
  app.season.set_time(july_at(5, 14, 1))
  expect line(frame_after(edit app, "").text(), "Mon 5 Jul").contains("+72° 15-24")
}

test "the summary counts the thirsty days that a proposal leaves" {
  var saved = farm.Farm { first_day: july(11) }
  saved.fields.push(farm.Field { name: "Field 1", first_percent: 40 })
  saved.rain[july(11)] = 2
  saved.crop_use[july(11)] = 0
  var app = App(saved, july_at(11, 0))
  expect line(frame_after(edit app, "p").text(), "With")
    == "With the starts marked +, 1 of the next 14 days is thirsty."
}

test "a proposal with no starts says why it has none" {
  expect screen_after("{right}0\rp").contains("No start would help yet, and none of the next 14")
  expect screen_after("s{down}400\r{escape}p").contains("North draws more than the well supplies")
}

test "planning afresh in the daytime carries the running arms on, and Esc leaves them" {
  var app = cleared_at_dawn()
  screen = frame_after(edit app, "p").text()
  expect speeds_on(screen, "Wed 14 Jul") == ["·", "+60°", "+90°"]
  expect not line(screen, each("Fri 16 Jul", "Sat 17 Jul")).contains("!")
  expect plain.thirsty_field_days(app.season.shown(), 9) <= 2
  expect speeds_on(frame_after(edit app, escape).text(), "Wed 14 Jul") == cut_at_seven
}

test "a shift that was carried on is one accepted shift, which x cuts again" {
  var app = cleared_at_dawn()
  screen = frame_after(edit app, "pac").text()
  expect speeds_on(screen, "Wed 14 Jul") == ["·", "60°", "90°"]
  expect line(screen, "Arm, and").words().filter(word => word.ends_with("°,"))
    == ["42°,", "345°,", "0°,"]
  week = app.sheet_to_save else panic("c makes a sheet")
  wednesday = week.text.cut_text("Wed 14 Jul").1?.cut_text("Thu 15 Jul").0 else panic("it has each")
  expect not wednesday.contains("07:00")

  accepted = copy app.season.farm.value
  expect speeds_on(frame_after(edit app, "x").text(), "Wed 14 Jul") == cut_at_seven
  _ = frame_after(edit app, "u")
  expect app.season.farm.value == accepted
}

test "a second p drops the proposal, and leaves a carried-on shift as it was" {
  var app = on_carried_shift()
  expect quail_run_after(edit app, "p") == "60° 0-7" and app.season.proposal is none
}

test "Enter opens a carried-on shift whole, and keeps it as a typed one" {
  var app = on_carried_shift()
  expect line(frame_after(edit app, "\r").text(), ">") == "> 60 Enter keep Esc cancel"
  expect quail_run_after(edit app, "\r{escape}") == "60°"
  expect line(frame_after(edit app, "x").text(), "!") == "! No accepted starts to clear."
}

test "Delete empties a carried-on cell, and u brings back the accepted shift" {
  var app = on_carried_shift()
  expect quail_run_after(edit app, "{delete}{escape}") == "·"
  expect quail_run_after(edit app, "u") == "60° 0-7"
}

test "a shift that she has kept isn't carried on" {
  var app = cleared_at_dawn()
  screen = frame_after(edit app, "{right.repeat(3)}\r\rp").text()
  expect speeds_on(screen, "Wed 14 Jul")[1..].join(", ") == "60° 0-7, +90°"
}

test "an arm is carried on only while the well has room" {
  var app = cleared_at_dawn()
  screen = frame_after(edit app, "{right.repeat(2)}72 12-18\rp").text()
  expect speeds_on(screen, "Wed 14 Jul")[1..].join(", ") is "+60°, +90° 0-12" | "+60° 0-12, +90°"
  expect plain.peak_draw(app.season.shown(), july(14)) <= 1600
}

test "an arm that has stopped waits for the next day" {
  var app = cleared_at_dawn()
  app.season.set_time(july_at(14, 7, 1))
  expect speeds_on(frame_after(edit app, "p").text(), "Wed 14 Jul")[1..] == cut_at_seven[1..]
}
