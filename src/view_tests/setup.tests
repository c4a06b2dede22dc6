// Adding and removing fields.
import ../app { App }
import ../farm
import ../keyboard { down, escape, right }
import ../samples { july, july_at }
import ./driver { frame_after, line, open_example, open_two_fields, screen_after, to_acres }

test "a new farm opens on the setup, where a field is added" {
  var app = App(farm.Farm { first_day: july(5) }, july_at(5, 8))
  expect frame_after(edit app, "").text().contains("Press n to add a field")
  screen = frame_after(edit app, "{down}800\rnQuail Run\r130\r{escape}").text()
  expect screen.contains("Quail Run") and line(screen, "Mon 5 Jul").ends_with("80%")
  expect app.season.farm.well == 800 and app.season.farm.fields[0].acres == 130
}

test "a field is removed only after a yes" {
  expect screen_after("s{to_acres}x").contains("Remove North and all its shifts?")
  expect screen_after("s{to_acres}xx\r{escape}") == screen_after("s{to_acres}")
}

test "x needs a field's column, and n answers its question without adding a field" {
  var app = open_example(11)
  expect line(frame_after(edit app, "sx").text(), "!") == "! Move to a field's column to remove it."
  question = "Remove Home Place and all its shifts?"
  expect frame_after(edit app, "{to_acres}x").text().contains(question)
  expect not frame_after(edit app, "n").text().contains(question)
  expect app.season.farm.value == samples.example()
}

test "a removed field comes back with its shifts" {
  var app = open_two_fields()
  expect not frame_after(edit app, "{right}{right}72\rs{to_acres}xy{down}").text().contains("North")
  expect line(frame_after(edit app, "u{escape}").text(), "Mon 5 Jul").contains("72°")
}

test "every field can be removed" {
  expect screen_after("s{to_acres}xyxyx").contains("Press n to add a field")
}

test "undoing a new field closes its wedges" {
  expect screen_after("sn{escape}{escape}wu").contains("Wedge that dries out first")
}
