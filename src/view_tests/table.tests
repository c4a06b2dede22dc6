// What the table of days shows.
import ../app { App }
import ../cell { Cell }
import ../farm
import ../keyboard { escape, right, up }
import ../palette
import ../plain
import ../samples { SomeFarm, july, july_at, two_fields }
import ../soil
import ../wording
import ./driver { frame_after, line, open_example, open_two_fields, screen_after }

fn expected_speed(app: App, index: Size, model: plain.Model, day: Int) -> Text {
  (field, date) = (app.season.shown().fields[index], july(5 + day))
  counts = plain.stoppages(app.season.shown(), field).any(stop => (stop.fixed - 1) / 24 == day)
  var text = ""
  if field.shifts.has(date) and not app.season.farm.fields[index].shifts.has(date) { text.add("+") }
  if field.breakdowns.has(date) and not counts { text.add("?") }
  if model.lost_time_on(day) { text.add("x") }
  shift = plain.work_on(field, date)
    else return text + if field.shifts.has(date) { "parked" } else { "·" }
  hours = if shift.to - shift.from < 24 { " {shift.from}-{shift.to}" } else { "" }
  text.add("{shift.speed}")
  if text.size + hours.size < 11 { text.add("°") }
  text + hours
}

// What a row of the table should say after its weather, by the plain model.
fn expected_cells(app: App, models: [plain.Model], day: Int) -> List<Text> {
  plan = app.season.shown()
  date = july(5 + day)
  peak = plain.peak_draw(plan, date)
  var cells = List<Text>()
  if peak > 0 {
    cells.push("{if peak > plan.well { "!" } else { "" }}{peak}")
  }

  for i, model in models {
    probed = if plain.reading_for(plan.fields[i], date, 0) is none { "" } else { "*" }
    thirsty = if model.dry_spot_on(day) is none { "" } else { "!" }
    soil = "{probed}{thirsty}{model.lowest_on(day)}%"

    // The two touch if each has so many marks that it fills its column.
    both = expected_speed(app, i, model, day).pad_end(11) + soil.pad_start(5)
    cells.push(both.words().list().join(" "))
  }

  cells
}

test "the table shows each day's soil, and which wedge dries out first" {
  screen = screen_after("")
  expect line(screen, "Mon 5 Jul") == "Mon 5 Jul · 0.20 · 76% · 66%"
  expect line(screen, "Sat 10 Jul") == "Sat 10 Jul · 0.20 · 56% · !46%"
  expect screen.contains("First to dry: South 350-360°, Sat 10 Jul 00:00")
}

test "of two fields that are thirsty now, the drier is named first" {
  var app = open_two_fields()
  app.season.enter(:setting(0, :first_percent), "49")
  app.season.enter(:setting(1, :first_percent), "10")
  expect line(frame_after(edit app, "").text(), "Water for").ends_with("South 350-360°, now")
}

test "the top line says so if no crop use is typed, unless a field is thirsty" {
  var app = App(farm.Farm { first_day: july(5) }, july_at(5, 8))
  expect line(frame_after(edit app, "nWest\r{escape}").text(), "Water for")
    == "Water for the Pivots No crop use typed yet"

  (cell, text, expected) = each(
    (Cell.crop_use(july(5)), "0.20", " First to dry: West 350-360°, Mon 12 Jul 12:00"),
    (Cell.setting(0, :first_percent), "40", " First to dry: West 350-360°, now"),
    (Cell.crop_use(july(each(1, 5, 30))), "0", ""),
  )
  app.season.enter(cell, text)
  expect line(frame_after(edit app, "").text(), "Water for") == "Water for the Pivots{expected}"
}

test "thirsty days are colored, and no others" {
  var app = open_two_fields()
  red = frame_after(edit app, "")
    .runs()
    .flat_map(row => row.filter(run => run.style == palette.alarm))
  expect red[..4].map(run => run.text.trim()) == ["Sat 10 Jul", "!46%", "Sun 11 Jul", "!42%"]
}

test "the table says what the plain model does, with or without proposed starts" (
  drawn: SomeFarm,
  seen: samples.SomeCorrections,
  is_proposing: Bool,
) {
  set_time_limit(120s)
  var app = App(seen.of(drawn.farm()), july_at(5, 0))
  frame = frame_after(edit app, if is_proposing { "p" } else { "" }, (80, 32))
  screen = frame.text()
  plan = copy app.season.shown()
  models = plan.fields.map(field => plain.follow(plan, field, 21))
  for day in 0..14 {
    cells = line(screen, wording.day(july(5 + day))).words().list()[5..].join(" ")
    expect cells == expected_cells(app, models, day).join(" ")
  }

  spots = models.map(model => model.dry_spot(0, 21 * 24))
  wedges = spots.map(spot => spot.map(((_, i)) => "{i * 10}-{i * 10 + 10}°") else "none in 21 days")
  expect line(screen, "Wedge that") == "Wedge that dries out first {wedges.join(" ")}"

  // With room for one field, a day is still red if a field that's out of sight is thirsty.
  red = frame_after(edit app, "", (50, 32))
    .runs()
    .flat_map(row => row.filter(run => run.style == palette.alarm))
    .map(run => run.text.words().list().join(" "))
  var days_with_thirst = 0
  for day in 0..14 {
    is_thirsty = models.any(model => model.dry_spot_on(day) is not none)
    expect red.has(wording.day(july(5 + day))) == is_thirsty
    if is_thirsty { days_with_thirst += 1 }
  }

  expect app.season.days_with_thirst() == days_with_thirst
}

test "the pictures follow the selected day, with the arm and the water lost" {
  screen = screen_after("3\r{right}{right}72\r{up}")
  expect screen.contains("At the end of Tue 6 Jul") and screen.contains("▀")

  // North had room for 1.00 of the 2.80 inches that the crop left, and then its pivot ran.
  expect line(screen, "Arm, and") == "Arm, and water lost so far 72°, 1.99 in 0°, 1.30 in"
}

test "the table has pictures from 23 rows, or from 24 while a proposal is open" {
  (keys, rows_needed) = each(("", 23), ("p", 24))
  rows = each(22, 23, 24)
  var app = open_example(11)
  expect frame_after(edit app, keys, (80, rows)).text().contains("▀") == (rows >= rows_needed)
}

test "typing more than the well supplies is flagged" {
  screen = screen_after("{right}{right}72\r{up}{right}72 23-\r")
  expect line(screen, "Mon 5 Jul").contains("!1000")
}

test "every mark fits beside the longest shift" {
  var saved = two_fields()
  saved.fields[0].shifts[july(5)] = farm.Shift { speed: 999, from: 10, to: 12 }
  saved.fields[0].breakdowns[july(5)] = farm.Breakdown { bearing: 9, hour: 1 }
  saved.fields[0].breakdowns[july(6)] = farm.Breakdown { bearing: 0, hour: 1 }
  saved.fields[0].readings[july(5)] = Map.of_pairs([(0, farm.Reading { percent: 40, hour: 24 })])
  var app = App(saved, july_at(6, 8))
  expect frame_after(edit app, "").text().contains("?x999 10-12*!40% ·")
}

test "fields that don't fit are reached by moving right" {
  var app = open_two_fields()
  expect frame_after(edit app, "", (50, 24)).text().contains("North")
  screen = frame_after(edit app, right.repeat(9), (50, 24)).text()
  expect screen.contains("Fields 2-2 of 2") and not screen.contains("North")
}
