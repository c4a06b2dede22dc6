// Draws one field up close, beside a list of its wedges.
import extra/tui { Frame, Style }
import ./app { App }
import ./arm { WedgeIndex, wedge_count }
import ./forecast
import ./palette
import ./picture
import ./soil { Circle }
import ./wording

const list_width = 42

pub fn draw(edit frame: Frame, app: App) {
  index = app.field() else panic("this screen opens only on a field")
  circle = app.season.forecast.tracks[index].days[app.day()].end
  name = wording.name(app.season.farm.fields[index].name)
  title = "{name} at the end of {wording.day(app.date)}, arm at {arm.degrees(circle.arm)}°"
  frame.put(1, 1, title, palette.heading)

  rows = frame.rows - 3
  draw_list(edit frame, circle, app.wedge, 2, rows)
  picture_rows = min(rows, (frame.columns - list_width) / 2)
  if picture_rows > 0 {
    picture.draw(edit frame, circle, list_width, 3, picture_rows, selected: app.wedge)
  }
}

fn draw_list(edit frame: Frame, circle: Circle, selected: WedgeIndex, top: Int, rows: Int) {
  frame.put(1, top, "   Wedge  Has (in)  Holds  Soil", Style { underline: true })
  first = max(min(selected - rows / 2, wedge_count - rows), 0)
  driest = circle.driest()
  for i in first..min(first + rows, wedge_count) {
    row = top + 1 + i - first
    wedge = circle.wedges[i]
    frame.put(1, row, arm.wedge_name(i).pad_start(8), Style {})
    frame.put(9, row, "{forecast.inches_of(wedge.held)}".pad_start(10), Style {})
    capacity = "{forecast.inches_of(wedge.capacity)}"
    frame.put(20, row, capacity.pad_start(6), Style { reverse: i == selected })
    palette.put_percent(edit frame, 27, row, wedge.percent_full(), circle.thirsty_below)
    if i == driest {
      frame.put(33, row, "driest", palette.heading)
    } else if i == circle.arm / arm.steps_per_wedge {
      frame.put(33, row, "arm", palette.muted)
    }
  }
}
