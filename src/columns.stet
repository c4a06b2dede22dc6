// Where each field's column is, on the screens that put fields side by side.
import extra/tui { Frame }
import ./app { App }
import ./palette

const first_at = 30

// This leaves a space between columns.
pub const width = 16

// A field's position in the farm's list, and where its column begins on the screen.
pub data Column { index: Size, at: Int }

// If the fields don't all fit, they're shown a screenful at a time.
pub fn visible(app: App, screen_width: Int) -> List<Column> {
  room = max((screen_width - first_at + 1) / (width + 1), 1)
  first = (app.field() else 0) / room * room
  count = min(room, app.season.farm.fields.size - first)
  List.filled_by(count, i => Column { index: first + i, at: first_at + i * (width + 1) })
}

// Says which fields are shown, if that isn't all of them.
pub fn draw_paging(edit frame: Frame, app: App, shown: [Column], row: Int) {
  count = app.season.farm.fields.size
  if shown.size == count { return }
  range = "{shown[0].index + 1}-{shown[shown.size - 1].index + 1}"
  frame.put(1, row, "Fields {range} of {count} (←→)", palette.muted)
}
