// Draws the settings of the farm, and of each of its fields.
import extra/tui { Frame, Style }
import ./app { App }
import ./cell { Cell, Setting }
import ./columns
import ./wording

const values_at = 30
const fields_top = 4

pub fn draw(edit frame: Frame, app: App) {
  frame.put(1, 1, "The table's first day", Style {})
  draw_cell(edit frame, app, :first_day, values_at, 1)
  frame.put(1, 2, "Well supplies (gal/min)", Style {})
  draw_cell(edit frame, app, :well, values_at, 2)
  if app.season.farm.fields.is_empty() {
    return frame.put(1, fields_top, "Press n to add a field, and Esc to see the table.", Style {})
  }

  shown = columns.visible(app, frame.columns)
  columns.draw_paging(edit frame, app, shown, fields_top + Setting.all.size + 1)
  for i, setting in Setting.all {
    frame.put(1, fields_top + i, setting.title, Style {})
    for column in shown {
      draw_cell(edit frame, app, :setting(column.index, setting), column.at, fields_top + i)
    }
  }
}

fn draw_cell(edit frame: Frame, app: App, shown: Cell, at: Int, row: Int) {
  text = wording.shorten(shown.text(app.season.farm.value), columns.width)
  padding = " ".repeat(columns.width - tui.display_width(text))
  frame.put(at, row, "{text}{padding}", Style { reverse: app.cell() == shown })
}
