// The state of the interface, and what the grower can do to it. There are no ports here.
import time { Date }
import zone { LocalTime }
import ./arm { WedgeIndex, wedge_count }
import ./cell { Cell, NameTaken, NotReached, Setting, StillToCome, Unsuitable }
import ./farm { Farm }
import ./route { Route }
import ./season { Season }
import ./sheet { Sheet }
import ./wording

// The table's columns are rain, crop use, and then one for each field.
const weather_columns = 2

// The setup's rows are the first day, the well, and then one for each Setting.
const farm_rows = 2

pub type Screen = days | setup | wedges

// A message, which lasts until the next key.
pub type Notice = done(Text) | problem(Text)

// What she's in the middle of. A draft's cell is the selected one, or else a reading or a breakdown
// that she's being asked for. The Size is the position of a field that she may remove.
pub type Activity = browsing | drafting(Cell, Text) | removing(Size)

pub data App {
  season: Season,
  screen: Screen = :days,
  column: Int = 0,
  setup_row: Int = 0,
  wedge: WedgeIndex = 0,
  activity: Activity = :browsing,
  notice: Notice? = none,
  // The season's revision that's on disk, and why the latest one isn't.
  saved_revision: Int = 0,
  save_problem: Text? = none,
  sheet_to_save: Sheet? = none,
}

pub fn App.new(take farm: Farm, now: LocalTime) -> App {
  var app = App { season: Season(farm, now) }
  if app.season.farm.fields.is_empty() { app.screen = :setup }
  app.keep_cursor_in_table()
  app
}

// The selected day, by its date and by its number in the table.
pub fn App.date(self) -> Date { @season.selected }
pub fn App.day(self) -> Int { @season.farm.day_of(@date()) }

// The selected day's year, to follow a date or a heading. It's empty if that's today's year.
pub fn App.year_suffix(self) -> Text {
  if @date().year == @season.now.date.year { "" } else { " {@date().year}" }
}

// The selected field's position, or none in a column of weather.
pub fn App.field(self) -> Size? { Size.of(@column - weather_columns) }

pub fn App.cell(self) -> Cell {
  match (@screen, @field()) {
    (:days, some(index)) => :shift(index, @date())
    (:days, none) => if @column == 0 { :rain(@date()) } else { :crop_use(@date()) }
    (:setup, some(index)) if @setup_row >= farm_rows =>
      :setting(index, Setting.all[@setup_row - farm_rows])
    (:wedges, field) => :capacity(field else panic("that screen opens only on a field"), @wedge)
    (:setup, _) => if @setup_row == 0 { :first_day } else { :well }
  }
}

// Where what she types goes.
pub fn App.target(self) -> Cell {
  if @activity is :drafting(cell, _) { cell } else { @cell() }
}

// What the cell shows, which may be a proposed shift, as it would be typed.
fn App.text_of(self, cell: Cell) -> Text { cell.text(@season.shown()) }

fn App.keep_cursor_in_table(edit self) {
  field_count = @season.farm.fields.size
  first_column = if @screen is :days or field_count == 0 { 0 } else { weather_columns }
  setting_rows = if field_count == 0 { 0 } else { Setting.all.size }
  @column = @column.clamp(first_column, weather_columns + field_count - 1)
  @setup_row = @setup_row.clamp(0, farm_rows + setting_rows - 1)
}

pub fn App.move(edit self, down: Int = 0, right: Int = 0) {
  match @screen {
    :days => @move_days(down)
    :setup => @setup_row += down
    :wedges => {
      @wedge = (@wedge + down).floor_mod(wedge_count)
      @move_days(right)
    }
  }

  if @screen is not :wedges { @column += right }
  @keep_cursor_in_table()
}

fn App.move_days(edit self, days: Int) { @season.select(@season.farm.date_of(@day() + days)) }

pub fn App.open(edit self, screen: Screen) {
  @screen = screen
  @keep_cursor_in_table()
}

// Opens the selected field on its driest wedge.
pub fn App.open_wedges(edit self) {
  index = @field() else {
    @notice = :problem("Move to a field's column to see its wedges.")
    return
  }

  @wedge = @season.forecast.tracks[index].days[@day()].end.driest()
  @open(:wedges)
}

pub fn App.go_to_today(edit self) { @season.select(@season.now.date) }

pub fn App.ask_for_reading(edit self) {
  index = @field() else panic("that's asked only on a field's wedges")
  @edit_cell(:reading(index, @date(), @wedge))
}

pub fn App.ask_for_breakdown(edit self) {
  index = @field() else {
    @notice = :problem("Move to a field's column to type its breakdown.")
    return
  }

  @edit_cell(:breakdown(index, @date()))
}

// Begins a draft with what the cell shows.
pub fn App.edit_cell(edit self, cell: Cell) { @activity = :drafting(cell, @text_of(cell)) }

// Begins a draft that will replace what the selected cell shows.
pub fn App.type_over(edit self, text: Str) { @activity = :drafting(@cell(), text) }

// Returns false if the text is refused.
pub fn App.enter(edit self, text: Str) -> Bool {
  (cell, first_day) = (@target(), @season.farm.first_day)
  @season.enter(cell, text) catch e {
    @notice = :problem(match e {
      Unsuitable(_) => cell.hint()
      NameTaken(_) => "Another field has that name."
      StillToCome(_) => "That time is still to come."
      NotReached(stood) => "The arm didn't reach {stood.bearing}°."
    })

    return false
  }

  if @season.farm.first_day != first_day {
    @notice = :done("Check each field's soil and arm for the new first day.")
  }

  if cell is :breakdown(index, date) { @tell_stop(index, date) }
  @keep_cursor_in_table()
  true
}

// Says when the arm stopped, if the breakdown was typed and not removed.
fn App.tell_stop(edit self, index: Size, date: Date) {
  farm = @season.farm.value
  field = farm.fields[index]
  breakdown = field.breakdowns.get(date) else return
  minute = Route(farm, field).stopped_at(farm, field, farm.hour_of(date, breakdown.hour))
  @notice = :done("Stopped {wording.day_and_minute(farm, minute)}.")
}

// A draft that's refused stays, so that it can be mended.
pub fn App.finish_draft(edit self, then_down: Int) {
  :drafting(_, text) = @activity else return
  if not @enter(text) { return }
  @activity = :browsing
  @move(down: then_down)
}

// Leaves a draft or a question, with nothing changed.
pub fn App.cancel(edit self) { @activity = :browsing }

// Copies the cell above into this one and moves down, so that holding the key fills a column.
pub fn App.repeat_above(edit self) {
  if @screen is :days and @day() == 0 { return }
  @move(down: -1)
  text = @text_of(@cell())
  @move(down: 1)
  if @enter(text) { @move(down: 1) }
}

pub fn App.undo(edit self) {
  field_count = @season.farm.fields.size
  @notice = if @season.undo() { :done("Undone.") } else { :problem("There's nothing to undo.") }

  // The field that was being looked at may be gone.
  if @screen is :wedges and @season.farm.fields.size != field_count { @screen = :days }
  @keep_cursor_in_table()
}

// Selects the new field's name, ready to be typed.
pub fn App.add_field(edit self) {
  @season.add_field()
  @column = weather_columns + @season.farm.fields.size - 1
  @setup_row = farm_rows
  @type_over("")
}

// Undo doesn't outlast the program, so a stray key mustn't take a field's whole record.
pub fn App.ask_to_remove_field(edit self) {
  :setting(index, _) = @cell() else {
    @notice = :problem("Move to a field's column to remove it.")
    return
  }

  @activity = :removing(index)
}

pub fn App.remove_field(edit self) {
  :removing(index) = @activity else return
  @activity = :browsing
  name = wording.name(@season.farm.fields[index].name)
  @notice = :done("Removed {name}. Press u to bring it back.")
  @season.remove_field(index)
  @keep_cursor_in_table()
}

pub fn App.accept_proposal(edit self) {
  open = @season.proposal else return
  if not open.is_empty() {
    @notice = :done("The starts are in the table. Press c for the crew's sheet.")
  }

  @season.accept_proposal()
}

pub fn App.clear_accepted(edit self) {
  count = @season.clear_accepted()

  // An open proposal is planned again by itself, and p would drop it.
  keys = if @season.proposal is none { "p to plan again, or u" } else { "u" }
  @notice = match count {
    0 => :problem("No accepted starts to clear.")
    1 => :done("Cleared 1 shift. Press {keys} to bring it back.")
    else => :done("Cleared {count} shifts. Press {keys} to bring them back.")
  }
}

// With starts proposed, a sheet would differ from either the screen or the saved farm.
pub fn App.make_sheet(edit self) {
  if @season.proposal is not none {
    @notice = :problem("Accept or drop the proposed starts before you make the sheet.")
    return
  }

  @sheet_to_save = sheet.for_week(@season.farm.value, @date()) catch clash {
    name = wording.name(clash.name)
    @notice = :problem("More than one field is named \"{name}\". Rename one to make the sheet.")
    return
  }
}
