// Draws the table, which has a row for each day and a column for each field.
import time { Date }
import extra/tui { Frame, Style }
import ./app { App }
import ./columns { Column }
import ./farm { Field, Shift }
import ./palette { heading, muted }
import ./wording
import ./picture
import ./route { Route }
import ./season
import ./arm

const rain_at = 11
const crop_use_at = 17
const well_at = 23
const number_width = 6
const shift_width = 11
const picture_rows = 7

pub fn draw(edit frame: Frame, app: App) {
  shown = columns.visible(app, frame.columns)

  // On a short screen, the days matter more than the pictures.
  top = if frame.rows >= 20 { picture_rows + 1 } else { 0 }
  if top > 0 { draw_pictures(edit frame, app, shown) }
  draw_outlook(edit frame, app, shown, top)
  draw_days(edit frame, app, shown, top + 3)
}

// Shows each field as the selected day ends.
fn draw_pictures(edit frame: Frame, app: App, shown: [Column]) {
  frame.put(1, 1, "At the end of {wording.day(app.date())}{app.year_suffix()}", heading)
  for i, kind in palette.Moisture.all {
    frame.put(1, 2 + i, "██", Style { color: palette.color(kind) })
    frame.put(4, 2 + i, kind.name.replace("_", " "), muted)
  }

  frame.put(1, picture_rows, "Arm, and water lost so far", muted)
  for column in shown {
    track = app.season.forecast.tracks[column.index]
    circle = track.days[app.day()].end
    picture.draw(edit frame, circle, column.at, 0, picture_rows)
    lost = track.inches_lost(app.day() + 1)
    frame.put(column.at, picture_rows, "{arm.degrees(circle.arm)}°, {lost} in", Style {})
  }
}

fn draw_outlook(edit frame: Frame, app: App, shown: [Column], top: Int) {
  farm = app.season.farm
  columns.draw_paging(edit frame, app, shown, top)
  frame.put(1, top + 1, "Wedge that dries out first", muted)
  frame.put(1, top + 2, "It's thirsty from", muted)
  for column in shown {
    name = wording.shorten(farm.fields[column.index].name, columns.width)
    frame.put(column.at, top, name, heading)
    spot = app.season.dry_spots[column.index] else {
      frame.put(column.at, top + 1, "none in {season.outlook_days} days", muted)
      continue
    }

    frame.put(column.at, top + 1, arm.wedge_name(spot.wedge), Style {})
    frame.put(column.at, top + 2, wording.when(farm.value, spot.hour, app.season.now), Style {})
  }
}

fn draw_days(edit frame: Frame, app: App, shown: [Column], top: Int) {
  titles = Style { underline: true }
  frame.put(0, top, " Day{app.year_suffix().pad_end(5)}    Rain   Use  Well ", titles)
  for column in shown { frame.put(column.at, top, "Speed       Soil ", titles) }

  // The selected day stays near the top, since the days to come matter most.
  rows = frame.rows - top - 1
  first = max(app.day() - rows / 4, 0)
  for day in first..min(first + rows, app.season.forecast.weather.size) {
    row = top + 1 + day - first
    draw_weather(edit frame, app, day, row)
    for column in shown { draw_field(edit frame, app, column, day, row) }
  }
}

fn draw_weather(edit frame: Frame, app: App, day: Int, row: Int) {
  farm = app.season.shown()
  weather = app.season.forecast.weather[day]
  date = weather.date
  is_today = date == app.season.now.date
  is_thirsty = app.season.forecast.is_thirsty(day)
  frame.put(0, row, if is_today { "▸" } else { " " }, heading)
  date_style = if is_thirsty {
    palette.alarm
  } else {
    Style { bold: is_today, dim: date < app.season.now.date }
  }

  frame.put(1, row, wording.day_in_column(date), date_style)

  rain = if farm.rain.has(date) { "{weather.rain}" } else { "·" }
  rain_style = Style { dim: not farm.rain.has(date), reverse: app.cell() == :rain(date) }
  frame.put(rain_at, row, rain.pad_start(number_width), rain_style)

  use_style = Style { dim: not farm.crop_use.has(date), reverse: app.cell() == :crop_use(date) }
  frame.put(crop_use_at, row, "{weather.crop_use}".pad_start(number_width), use_style)

  peak = farm.peak_draw(date)
  if peak > farm.well {
    frame.put(well_at, row, "!{peak}".pad_start(number_width), palette.alarm)
  } else if peak > 0 {
    frame.put(well_at, row, "{peak}".pad_start(number_width), muted)
  }
}

fn draw_field(edit frame: Frame, app: App, column: Column, day: Int, row: Int) {
  date = app.season.forecast.weather[day].date
  field = app.season.shown().fields[column.index]
  shift = field.shifts.get(date)
  track = app.season.forecast.tracks[column.index]
  marks = breakdown_marks(field, track.route, date, day)
  var text = marks + if shift is some(work) { shift_label(work) } else { "·" }
  var style = Style { dim: shift is none and marks.is_empty() }
  if app.season.proposal is some(open) and open.adds(column.index, date) {
    (text, style) = ("+{text}", palette.proposed)
  }

  // The longest shifts have room for only one mark.
  if text.char_count() > shift_width { text = text.replace("°", "") }
  style.reverse = app.cell() == :shift(column.index, date)
  frame.put(column.at, row, text.pad_end(shift_width), style)

  found = track.days[day]
  palette.put_percent(
    edit frame,
    column.at + shift_width,
    row,
    found.lowest,
    found.end.thirsty_below,
    is_probed: field.readings.get(date) is some(of_day) and not of_day.is_empty(),
  )
}

// A ? is for a breakdown that doesn't count, and an x for a shift that lost running time.
fn breakdown_marks(field: Field, route: Route, date: Date, day: Size) -> Text {
  var marks = ""
  if field.breakdowns.get(date) is some(seen) and not route.is_fix(day * 24 + seen.hour) {
    marks.add("?")
  }

  if route.cuts_short(field.shifts.get(date), day) { marks.add("x") }
  marks
}

fn shift_label(shift: Shift) -> Text {
  if shift.is_parked() { return "parked" }
  if shift.is_all_day() { "{shift.speed}°" } else { "{shift.speed}° {shift.from}-{shift.to}" }
}
