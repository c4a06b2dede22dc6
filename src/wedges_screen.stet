// Draws one field up close, beside a list of its wedges.
import extra/tui { Frame, Style }
import ./app { App }
import ./arm { wedge_count }
import ./farm { Field, Hundredths }
import ./forecast
import ./palette
import ./picture
import ./soil { Circle }
import ./wording

const list_width = 42

// A field that has any reading gets a column for them, and a line for their total.
const readings_at = 40
const readings_width = 13

pub fn draw(edit frame: Frame, app: App) {
  index = app.field() else panic("this screen opens only on a field")
  field = app.season.farm.fields[index]
  track = app.season.forecast.tracks[index]
  circle = track.days[app.day()].end
  name = wording.name(field.name)
  day = "{wording.day(app.date())}{app.year_suffix()}"
  title = "{name} at the end of {day}, arm at {arm.degrees(circle.arm)}°"
  frame.put(1, 1, title, palette.heading)

  var rows = frame.rows - 3, picture_at = list_width
  if not field.readings.is_empty() {
    frame.put(readings_at, 2, "Probe".pad_start(readings_width), Style { underline: true })
    corrected = with_sign(track.inches_corrected(app.day() + 1))
    frame.put(1, frame.rows - 1, "Corrected by probes: {corrected} in", Style {})
    rows -= 1
    picture_at += readings_width
  }

  draw_list(edit frame, app, field, circle, 2, rows)
  picture_rows = min(rows, (frame.columns - picture_at) / 2)
  if picture_rows > 0 {
    picture.draw(edit frame, circle, picture_at, 3, picture_rows, selected: app.wedge)
  }
}

fn with_sign(inches: Hundredths) -> Text {
  if inches > 0 { "+{inches}" } else { "{inches}" }
}

fn draw_list(edit frame: Frame, app: App, field: Field, circle: Circle, top: Int, rows: Int) {
  selected = app.wedge
  frame.put(1, top, "   Wedge  Has (in)  Holds  Soil", Style { underline: true })
  first = max(min(selected - rows / 2, wedge_count - rows), 0)
  driest = circle.driest()
  for i in first..min(first + rows, wedge_count) {
    row = top + 1 + i - first
    wedge = circle.wedges[i]
    frame.put(1, row, arm.wedge_name(i).pad_start(8), Style {})
    frame.put(9, row, "{forecast.inches_of(wedge.held)}".pad_start(10), Style {})
    capacity = "{forecast.inches_of(wedge.capacity)}"
    frame.put(20, row, capacity.pad_start(6), Style { reverse: i == selected })
    palette.put_percent(edit frame, 27, row, wedge.percent_full(), circle.thirsty_below)
    if i == driest {
      frame.put(33, row, "driest", palette.heading)
    } else if i == circle.arm / arm.steps_per_wedge {
      frame.put(33, row, "arm", palette.muted)
    }

    if field.reading(app.date(), i) is some(seen) {
      text = "{seen.percent}% at {wording.clock(seen.hour)}"
      frame.put(readings_at, row, text.pad_start(readings_width), Style {})
    }
  }
}
