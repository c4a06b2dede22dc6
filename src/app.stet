// The state of the interface, and what the grower can do to it. There are no ports here.
import time { Date }
import zone { LocalTime }
import ./cell { Cell }
import ./farm { Farm }
import ./season { Season }

// The table's columns are rain, crop use, and then one for each field.
pub const weather_columns = 2

// A message, which lasts until the next key.
pub type Notice = done(Text) | problem(Text)

pub data App {
  season: Season,
  date: Date,
  column: Int = 0,
  // What's being typed into the selected cell.
  draft: Text? = none,
  notice: Notice? = none,
}

pub fn App.new(take farm: Farm, now: LocalTime) -> App {
  var app = App { season: Season(farm, now), date: now.date }
  app.keep_cursor_in_table()
  app
}

pub fn App.day(self) -> Int { @season.farm.day_of(@date) }

// The selected field's position, or none in a column of weather.
pub fn App.field(self) -> Size? { Size.of(@column - weather_columns) }

pub fn App.cell(self) -> Cell {
  if @field() is some(index) { return :shift(index, @date) }
  if @column == 0 { :rain(@date) } else { :crop_use(@date) }
}

fn App.keep_cursor_in_table(edit self) {
  if @day() < 0 { @date = @season.farm.first_day }
  @column = @column.clamp(0, weather_columns + @season.farm.fields.size - 1)
  @season.look_at(@date)
}

pub fn App.move(edit self, down: Int = 0, right: Int = 0) {
  @date = @season.farm.date_of(@day() + down)
  @column += right
  @keep_cursor_in_table()
}

pub fn App.go_to_today(edit self) {
  @date = @season.now.date
  @keep_cursor_in_table()
}

// Returns false if the text doesn't suit the selected cell.
pub fn App.enter(edit self, text: Str) -> Bool {
  cell = @cell()
  @season.enter(cell, text) catch _ {
    @notice = :problem(cell.hint())
    return false
  }

  @keep_cursor_in_table()
  true
}

// A draft that's refused stays, so that it can be mended.
pub fn App.finish_draft(edit self, then_down: Int) {
  text = @draft else return
  if not @enter(text) { return }
  @draft = none
  @move(down: then_down)
}

// Copies the cell above into this one and moves down, so that holding the key fills a column.
pub fn App.repeat_above(edit self) {
  if @day() == 0 { return }
  @move(down: -1)
  text = @cell().text(@season.farm.value)
  @move(down: 1)
  if @enter(text) { @move(down: 1) }
}

pub fn App.undo(edit self) {
  @notice = if @season.undo() { :done("Undone.") } else { :problem("There's nothing to undo.") }
  @keep_cursor_in_table()
}
