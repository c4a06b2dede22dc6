// What the screen shows, and what each key does.
import extra/term_ui as ui
import extra/tui { Style }
import ./app { App }
import ./days_screen
import ./palette
import ./planner
import ./proposal { Proposal }
import ./season { Season }
import ./setup_screen
import ./wedges_screen
import ./wording
import ./arm

// This runs again after every key or timer, so the state changes only inside handlers.
pub fn show(edit app: App) {
  ui.intercept_keys(_ => {
    app.notice = none
    false
  })

  title_line(app)
  ui.canvas((edit frame) => match app.screen {
    :days => days_screen.draw(edit frame, app)
    :setup => setup_screen.draw(edit frame, app)
    :wedges => wedges_screen.draw(edit frame, app)
  })

  if app.save_problem is some(reason) { ui.label(" Not saved: {reason}", style: palette.alarm) }
  if app.season.proposal is some(open) {
    ui.label(" {proposal_summary(app.season, open)}", style: palette.proposed)
  }

  status_line(app)
  match app.activity {
    :browsing => screen_keys(edit app)
    :drafting(_, _) => draft_line(edit app)
    :removing(index) => removal_dialog(edit app, index)
  }
}

fn screen_keys(edit app: App) {
  cursor_keys(edit app)
  if app.cell() is :setting(_, :label) { return name_keys(edit app) }
  if ui.is_pressed(:char('q')) { ui.quit() }
  match app.screen {
    :days => days_keys(edit app)
    :setup => setup_keys(edit app)
    :wedges => wedges_keys(edit app)
  }
}

fn title_line(app: App) {
  ui.row(gap: 2, padding: (1, 0), () => {
    ui.label("Water for the Pivots", style: palette.heading)
    ui.spacer()
    if app.season.first_to_dry() is some((index, spot)) {
      name = wording.shorten(app.season.farm.fields[index].name, 12)
      when = wording.when(app.season.farm.value, spot.hour, app.season.now)
      ui.label("First to dry: {name} {arm.wedge_name(spot.wedge)}, {when}", style: palette.heading)
    } else if app.season.farm.crop_use.is_empty() {
      ui.label("No crop use typed yet", style: palette.heading)
    }
  })
}

fn proposal_summary(season: Season, open: Proposal) -> Text {
  thirsty = season.days_with_thirst()
  which = if season.now.date < season.farm.first_day { "first" } else { "next" }
  days = "{which} {planner.start_days} days"
  outcome = "{if thirsty == 0 { "none" } else { "{thirsty}" }} of the {days}"
  verb = if thirsty == 1 { "is" } else { "are" }
  if open.typed.fields.first_where(field => field.flow > open.typed.well) is some(field) {
    return "{wording.name(field.name)} draws more than the well supplies, so it gets no proposed starts."
  }

  if open.is_empty() {
    return "No start would help yet, and {outcome} {verb} thirsty."
  }

  "With the starts marked +, {outcome} {verb} thirsty."
}

fn status_line(app: App) {
  match app.notice {
    some(:done(text)) => ui.label(" {text}", style: Style { color: :green })
    some(:problem(text)) => ui.label(" ! {text}", style: Style { color: :red, bold: true })
    none => ui.label(" {app.target().hint()}", style: palette.muted)
  }
}

fn draft_line(edit app: App) {
  var is_entered = false
  ui.row(gap: 1, padding: (1, 0), () => {
    ui.label(">", style: palette.heading)
    if edit app.activity is :drafting(_, text) { is_entered = ui.text_input("draft", edit text) }
    help_line([("Enter", "keep"), ("Esc", "cancel")])
  })

  // Enter goes on down a column, but an answer leaves the cursor on what she was asked about.
  if is_entered {
    app.finish_draft(if app.target() == app.cell() { 1 } else { 0 })
  }

  if ui.is_pressed(:down) { app.finish_draft(1) }
  if ui.is_pressed(:up) { app.finish_draft(-1) }
  if ui.is_pressed(:escape) { app.cancel() }
}

fn removal_dialog(edit app: App, index: Size) {
  name = wording.name(app.season.farm.fields[index].name)
  ui.dialog("remove", "Remove {name} and all its shifts?", () => {
    if ui.is_pressed(:char('y')) { app.remove_field() }
    if ui.is_pressed(:escape) or ui.is_pressed(:char('n')) { app.cancel() }
    help_line([("y", "remove it"), ("Esc", "keep it")])
  })
}

// `gap` is the spaces between one key's action and the next key.
fn help_line(keys: [(Str, Str)], gap: Size = 2) {
  runs = keys.flat_map(((key, action)) => [
    tui.Run { text: " {key}", style: palette.heading },
    tui.Run { text: " {action}{" ".repeat(gap - 1)}", style: palette.muted },
  ])
  ui.styled_text(runs, wraps: false)
}

fn cursor_keys(edit app: App) {
  if ui.is_pressed(:up) { app.move(down: -1) }
  if ui.is_pressed(:down) { app.move(down: 1) }
  if ui.is_pressed(:left) { app.move(right: -1) }
  if ui.is_pressed(:right) { app.move(right: 1) }
  if ui.is_pressed(:page_up) { app.move(down: -7) }
  if ui.is_pressed(:page_down) { app.move(down: 7) }
}

// A name may begin with any character, so none is a key here.
fn name_keys(edit app: App) {
  ui.on_event(event => {
    :key(:char(char), :plain) = event else return false
    app.type_over("{char}")
    true
  })

  if ui.is_pressed(:enter) { app.edit_cell(app.cell()) }
  if ui.is_pressed(:escape) { app.open(:days) }
  help_line([("Enter", "edit"), ("Esc", "table")])
}

fn editing_keys(edit app: App) {
  for char in "0123456789.".chars {
    if ui.is_pressed(:char(char)) { app.type_over("{char}") }
  }

  if ui.is_pressed(:enter) { app.edit_cell(app.cell()) }
  if ui.is_pressed(:char('u')) { app.undo() }
}

fn days_keys(edit app: App) {
  editing_keys(edit app)
  if ui.is_pressed(:delete) or ui.is_pressed(:backspace) { _ = app.enter("") }
  if ui.is_pressed(:char('r')) { app.repeat_above() }
  if ui.is_pressed(:char('t')) { app.go_to_today() }
  if ui.is_pressed(:char('s')) { app.open(:setup) }
  if ui.is_pressed(:char('w')) { app.open_wedges() }
  if ui.is_pressed(:char('b')) { app.ask_for_breakdown() }
  if ui.is_pressed(:char('c')) { app.make_sheet() }
  if ui.is_pressed(:char('x')) { app.clear_accepted() }
  if app.season.proposal is not none { return proposal_keys(edit app) }
  if ui.is_pressed(:char('p')) { app.season.propose() }
  help_line(
    [
      ("p", "plan"),
      ("x", "clear"),
      ("c", "sheet"),
      ("w", "wedge"),
      ("b", "breakdown"),
      ("s", "setup"),
      ("r", "repeat"),
      ("t", "now"),
      ("u", "undo"),
      ("q", "quit"),
    ],
    gap: 1,
  )
}

fn proposal_keys(edit app: App) {
  if ui.is_pressed(:char('a')) { app.accept_proposal() }
  if ui.is_pressed(:escape) or ui.is_pressed(:char('p')) { app.season.drop_proposal() }
  help_line(
    [
      ("a", "accept the starts"),
      ("Esc", "drop them"),
      ("x", "clear"),
      ("w", "wedges"),
      ("b", "breakdown"),
      ("s", "setup"),
      ("q", "quit"),
    ],
    gap: 1,
  )
}

fn setup_keys(edit app: App) {
  editing_keys(edit app)
  if ui.is_pressed(:char('n')) { app.add_field() }
  if ui.is_pressed(:char('x')) { app.ask_to_remove_field() }
  if ui.is_pressed(:escape) or ui.is_pressed(:char('s')) { app.open(:days) }
  help_line([
    ("Enter", "edit"),
    ("n", "new field"),
    ("x", "remove field"),
    ("u", "undo"),
    ("Esc", "table"),
    ("q", "quit"),
  ])
}

fn wedges_keys(edit app: App) {
  editing_keys(edit app)
  if ui.is_pressed(:char('r')) { app.repeat_above() }
  if ui.is_pressed(:char('m')) { app.ask_for_reading() }
  if ui.is_pressed(:char('b')) { app.ask_for_breakdown() }
  if ui.is_pressed(:escape) or ui.is_pressed(:char('w')) { app.open(:days) }
  help_line([
    ("↑↓", "wedge"),
    ("←→", "day"),
    ("m", "reading"),
    ("b", "breakdown"),
    ("r", "repeat"),
    ("u", "undo"),
    ("Esc", "table"),
    ("q", "quit"),
  ])
}
