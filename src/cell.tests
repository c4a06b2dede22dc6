import ./samples { july, two_fields }

const rain = Cell.rain(july(6))
const north = Cell.shift(0, july(6))
const probe = Cell.reading(0, july(6), 3)
const broken = Cell.breakdown(0, july(6))

// Types each text in turn, and returns what the cell then shows.
fn after_typing(cell: Cell, texts: [Str]) -> Text {
  var plan = two_fields()
  for text in texts { cell.enter(edit plan, text) }
  cell.text(plan)
}

test "inches are read as people write them" {
  expect after_typing(rain, [each("0.5", ".5", " .50 ")]) == "0.50"
  expect after_typing(rain, ["2"]) == "2.00" and after_typing(rain, ["2", ""]) == ""
  expect after_typing(rain, [each("-1", "100", "0.125", "wet", ".", "1,5")]) fails Unsuitable {}
}

test "a shift is a speed, with or without hours" {
  expect after_typing(north, ["72"]) == "72" and after_typing(north, ["72 0-24"]) == "72"
  expect after_typing(north, ["72 6-"]) == "72 6-24" and after_typing(north, ["9 -6"]) == "9 0-6"
  expect after_typing(north, ["72", "0"]) == "0"
    and after_typing(north, [each("72", "0"), ""]) == ""
}

test "a shift that makes no sense is refused" {
  text = each("1000", "-5", "7.5", "72 6", "72 18-6", "72 6-6", "72 6-25", "72 1-2-3", "0 1-2")
  expect after_typing(north, [text]) fails Unsuitable {}
  expect after_typing(north, [each("0 0-24", "0 -")]) fails Unsuitable {}
}

test "a reading is a percentage and an hour, and a wedge has one a day" {
  text = each("0 at 1", "60 at 6", "100 at 24")
  expect after_typing(probe, ["50 at 9", text]) == text and after_typing(probe, [text, " "]) == ""
  expect after_typing(probe, [" 60  at  06 "]) == "60 at 6"
}

test "a breakdown is a bearing and an hour, and a field has one a day" {
  text = each("0 at 1", "250 at 6", "359 at 24")
  expect after_typing(broken, ["50 at 9", text]) == text and after_typing(broken, [text, ""]) == ""
}

test "a reading or a breakdown that makes no sense is refused" {
  text = each("60", "60 at", "at 6", "60 6", "60 by 6", "-1 at 6", "6.5 at 6", "60 at 6 at 7")
  expect after_typing(each(probe, broken), [text]) fails Unsuitable {}
}

test "settings have ranges, and can't be empty" {
  expect after_typing(:setting(1, each(Setting.all)), [""]) fails Unsuitable {}
  expect after_typing(:first_day, [each("0027-07-01", "2027-02-30", "July")]) fails Unsuitable {}
  expect after_typing(:well, ["0"]) fails Unsuitable {}
  expect after_typing(:capacity(0, 3), ["0"]) fails Unsuitable {}
  expect after_typing(:setting(0, :label), ["a\x1b[2J"]) fails Unsuitable {}
}

test "a setting changes only itself" (setting: Setting) {
  var plan = two_fields()
  Cell.setting(1, setting).enter(edit plan, "7")
  expect plan.fields[0] == two_fields().fields[0]
  for other in Setting.all {
    expected = if other != setting {
      other.text(two_fields().fields[1])
    } else if other is :capacity {
      "7.00"
    } else {
      "7"
    }

    expect other.text(plan.fields[1]) == expected
  }
}

test "a field with mixed soil shows its range" {
  var plan = two_fields()
  Cell.capacity(0, 12).enter(edit plan, "2.5")
  expect Cell.setting(0, :capacity).text(plan) == "2.50 to 5.00"
}

test "any shift reads back from its text, as a typed one" (shift: Shift) {
  expect read_shift(shift_text(shift)) == Shift { ..shift, was_proposed: false }
}

type SomeNumber = Int where 0 <= it <= 1000

// An empty cell is filled in for her, from the day before or by a proposal.
test "no number that's accepted leaves its cell empty" (number: SomeNumber, setting: Setting) {
  cell = each(rain, north, Cell.crop_use(july(6)), Cell.well, Cell.setting(0, setting))
  shown = after_typing(cell, ["{number}"]) catch _ { return }
  expect not shown.is_empty()
}

test "what's refused changes nothing" (text: Text, setting: Setting) {
  var plan = two_fields()
  cell = each(rain, north, probe, broken, Cell.first_day, Cell.well, Cell.setting(0, setting))
  cell.enter(edit plan, text) catch _ { expect plan == two_fields() }
}
