// Opens a farm, types keys and reads the screen, with no terminal.
import zone { LocalTime }
import extra/term_ui as ui
import extra/tui
import ../app { App }
import ../keyboard { down }
import ../samples { july, july_at, two_fields }
import ../view

// From the top of the setup, to the first of a field's rows on which letters are keys.
pub const to_acres = down.repeat(3)

// North and South, at 08:30 on their first day, which is July 5.
pub fn open_two_fields() -> App { App(two_fields(), july_at(5, 8, 30)) }

// The example farm as this day of July begins, once the keys are typed.
pub fn open_example(today: Int, keys: Str = "") -> App {
  var app = App(samples.example(), july_at(today, 0))
  _ = frame_after(edit app, keys)
  app
}

pub fn reopened(app: App, now: LocalTime) -> App { App(app.season.farm.value, now) }

// Types the keys, and returns what's on the screen then.
pub fn frame_after(edit app: App, keys: Str, size: (Int, Int) = (80, 24)) -> tui.Frame {
  var session = ui.Session.new(size)
  session.send_keys(keys, uses_alt: false)
  session.render((edit provider) => with ui.View = edit provider { view.show(edit app) })
}

// The screen of North and South, once the keys are typed.
pub fn screen_after(keys: Str) -> Text {
  var app = open_two_fields()
  frame_after(edit app, keys).text()
}

// The words of the first line that starts like this, with one space between them.
pub fn line(screen: Str, start: Str) -> Text {
  lines = screen.lines().map(text => text.replace("▸", "").words().list().join(" "))
  lines.first_where(text => text.starts_with(start)) else panic("no {start} in\n{screen}")
}

// How many shifts each field has from this day of July on.
pub fn shifts_from(app: App, day: Int) -> List<Int> {
  app.season.farm.fields.map(field => field.shifts.count((date, _) => date >= july(day)))
}

// What x says when it has cleared several shifts.
pub fn cleared(count: Int) -> Text {
  "Cleared {count} shifts. Press p to plan again, or u to bring them back."
}
