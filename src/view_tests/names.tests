// Typing the fields' names, and showing long ones.
import ../app { App }
import ../farm
import ../keyboard { backspace, down, escape, right }
import ../samples { july, july_at, two_fields }
import ./driver { frame_after, line, open_example, shifts_from, to_acres }

type SomeLetter = Int where 0 <= it < 4
type NameLength = Int where 0 <= it <= 100
type ShortName = farm.Name where it.size <= 40

// Narrow, wide, accented and joined characters, none of which the screens use otherwise.
const letters = ["ж", "田", "q\u{303}", "👨\u{200d}👩\u{200d}👧"]

// Types rain, accepts a plan, and moves to Home Place's name.
const plan_then_name = "1.5\rpas{down}{down}"

test "a name is typed over without Enter, and the farm's records stay" {
  var app = open_example(11, plan_then_name), expected = copy app.season.farm.value
  name = each("South", "Roxy", "Home six", "quarter")
  _ = frame_after(edit app, "{name}\r")
  expected.fields[0].name = name
  expect app.season.farm.value == expected
}

test "Esc drops a name that's being typed, and a second Esc opens the table" {
  var app = open_example(11, plan_then_name), untouched = open_example(11, plan_then_name)
  expect frame_after(edit app, "south{escape}").text() == frame_after(edit untouched, "").text()
  expect app.season.farm.value == untouched.season.farm.value
  expect frame_after(edit app, escape).text().contains("Wedge that dries out first")
}

test "the setup's letters are keys below a name, and aren't offered on one" {
  var app = open_example(11, plan_then_name)
  expect line(frame_after(edit app, "").text(), "Enter") == "Enter edit Esc table"
  expect line(frame_after(edit app, down).text(), "Enter")
    == "Enter edit n new field x remove field u undo Esc table q quit"
  expect frame_after(edit app, "x").text().contains("Remove Home Place and all its shifts?")
  _ = frame_after(edit app, "{escape}u")
  expect shifts_from(app, 11) == [0, 0, 0]
  _ = frame_after(edit app, "n")
  expect app.season.farm.fields.size == 4
}

// Each character of the keyboard is tried, so that no key can be missed.
test "on a name, every character starts typing" {
  set_time_limit(120s)
  start = open_example(11, plan_then_name)
  for first in List.filled_by(95, i => "{Char(u8(32 + i))}") + ["é", "Ж", "田"] {
    var app = copy start
    _ = frame_after(edit app, first)
    expect app.activity == :drafting(:setting(0, :label), first)
    expect app.season.revision == start.season.revision
  }
}

test "typing any name changes that name, and nothing else" (
  name: ShortName,
  index: samples.SomeIndex,
  is_proposing: Bool,
) {
  set_time_limit(120s)
  var app = open_example(11, plan_then_name), expected = copy app.season.farm.value
  if is_proposing { app.season.propose() }
  _ = frame_after(edit app, "{right.repeat(index)}{name}\r")
  if not expected.is_name_taken(name.trim(), index) { expected.fields[index].name = name.trim() }
  expect app.season.farm.value == expected
  expect app.screen is :setup and (app.season.proposal is not none) == is_proposing
}

test "a name that another field has is refused, whatever its case" {
  var app = open_example(9)
  screen = frame_after(edit app, "s{down}{down}{right}\r{backspace.repeat(9)}home place\r").text()
  expect screen.contains("! Another field has that name.")
  expect app.season.farm.value == samples.example()
}

test "a field's own name can change its case" {
  var app = open_example(9)
  _ = frame_after(edit app, "s{down}{down}\r{backspace.repeat(10)}HOME PLACE\r")
  expect app.season.farm.fields[0].name == "HOME PLACE"
}

test "a saved farm's fields with one name get no sheet until one is renamed" {
  var saved = samples.example()
  saved.fields[1].name = "Home Place"
  var app = App(saved, july_at(9, 0))
  screen = frame_after(edit app, "1\rc").text()
  expect app.sheet_to_save is none and line(screen, "!").contains(`"Home Place"`)
  expect app.season.farm.rain.has(july(9))

  _ = frame_after(edit app, "s{down}{down}\r 2\r{escape}c")
  expect app.sheet_to_save is some(week) and week.text.contains("Home Place 2")
}

test "long names keep their ends on the screen, and are whole on the sheet" {
  var app = open_example(9)
  for i in 0..3 {
    app.season.enter(:setting(i, :label), "Johnson Farm Pivot {i + 1}")
  }

  screen = frame_after(edit app, each("c", "cs")).text()
  expect screen.contains("Johnson Fa…vot 1 Johnson Fa…vot 2 Johnson Fa…vot 3")
  expect screen.contains("First to dry: Johnso…vot 2 190-200°")
  expect app.sheet_to_save is some(week) and week.text.contains("Johnson Farm Pivot 1  STOP")
}

// Each line that has a name's first character must have its last five too.
test "wherever a name is shown, its last five characters are" (
  filler: SomeLetter,
  length: NameLength,
  ending: [SomeLetter; 4],
) {
  set_time_limit(120s)
  tail = "{ending.map(i => letters[i]).join("")}ω"
  name = "Ж{letters[filler].repeat(length)}{tail}"
  var saved = farm.Farm { ..two_fields(), well: 499 }
  for edit field in saved.fields { field.name = name }
  var app = App(saved, july_at(5, 8))
  keys = each("", "p", "c", "s", "{right}{right}w", "s{to_acres}x", "s{to_acres}xy")
  for text in frame_after(edit app, keys).text().lines() {
    expect text.count("Ж") == text.count(tail)
  }
}
