// The screen of one field's wedges.
import ../keyboard { down, escape, right, up }
import ./driver { frame_after, line, open_example, open_two_fields, screen_after }

test "the wedges screen lists each wedge's water, a day at a time" {
  screen = screen_after("{right}{right}25\r{up}w{down}{right}")
  expect screen.contains("North at the end of Tue 6 Jul, arm at 25°")

  // This wedge was last full at 20:00, and the crop has drunk for 28 hours since.
  expect line(screen, "10-20°").starts_with("10-20° 4.77 5.00 95%")
  expect line(screen, "30-40°").starts_with("30-40° 3.60 5.00 72%")
}

test "the wedges screen marks thirst by the field's own level" {
  var app = open_two_fields()
  level = each(76, 77)
  app.season.enter(:setting(0, :thirsty_below), "{level}")
  screen = frame_after(edit app, "{right}{right}w").text()
  expect line(screen, "300-310°")
    .starts_with("300-310° 3.80 5.00 {if level == 77 { "!" } else { "" }}76%")
}

test "a patch of sandy soil dries out first" {
  screen = screen_after("{right}{right}w{down.repeat(13)}2\rr{escape}")
  expect screen.contains("First to dry: North 130-140°, Thu 8 Jul 00:00")
}

test "w needs a field's column" {
  var app = open_example(11)
  expect line(frame_after(edit app, "w").text(), "!")
    == "! Move to a field's column to see its wedges."
}

test "Enter goes on from the last wedge to the first, where r repeats what the last holds" {
  var app = open_example(11, "{right}{right}w")
  expect app.wedge == 35
  _ = frame_after(edit app, "3\r")
  expect app.wedge == 0
  _ = frame_after(edit app, "r")
  for wedge, holds in app.season.farm.fields[0].capacities {
    expect "{holds}" == if wedge is 0 | 35 { "3.00" } else { "5.00" }
  }
}
