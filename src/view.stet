// What the screen shows, and what each key does.
import extra/term_ui as ui
import extra/tui { Style }
import ./app { App }
import ./days_screen
import ./key_line { KeyLine }
import ./palette
import ./planner
import ./proposal { Proposal }
import ./season { Season }
import ./setup_screen
import ./wedges_screen
import ./wording
import ./arm

// This runs again after every key or timer, so the state changes only inside handlers.
pub fn show(edit app: App) {
  ui.intercept_keys(_ => {
    app.notice = none
    false
  })

  title_line(app)
  ui.canvas((edit frame) => match app.screen {
    :days => days_screen.draw(edit frame, app)
    :setup => setup_screen.draw(edit frame, app)
    :wedges => wedges_screen.draw(edit frame, app)
  })

  if app.save_problem is some(reason) { ui.label(" Not saved: {reason}", style: palette.alarm) }
  if app.season.proposal is some(open) {
    ui.label(" {proposal_summary(app.season, open)}", style: palette.proposed)
  }

  status_line(app)
  match app.activity {
    :browsing => match app.screen {
      :days => days_keys(edit app)
      :setup => setup_keys(edit app)
      :wedges => wedges_keys(edit app)
    }
    :drafting(_, _) => draft_line(edit app)
    :removing(index) => removal_dialog(edit app, index)
  }
}

fn title_line(app: App) {
  ui.row(gap: 2, padding: (1, 0), () => {
    ui.label("Water for the Pivots", style: palette.heading)
    ui.spacer()
    if app.season.first_to_dry() is some((index, spot)) {
      name = wording.shorten(app.season.farm.fields[index].name, 12)
      when = wording.when(app.season.farm.value, spot.hour, app.season.now)
      ui.label("First to dry: {name} {arm.wedge_name(spot.wedge)}, {when}", style: palette.heading)
    } else if app.season.farm.crop_use.is_empty() {
      ui.label("No crop use typed yet", style: palette.heading)
    }
  })
}

fn proposal_summary(season: Season, open: Proposal) -> Text {
  thirsty = season.days_with_thirst()
  which = if season.now.date < season.farm.first_day { "first" } else { "next" }
  days = "{which} {planner.start_days} days"
  outcome = "{if thirsty == 0 { "none" } else { "{thirsty}" }} of the {days}"
  verb = if thirsty == 1 { "is" } else { "are" }
  if open.typed.fields.first_where(field => field.flow > open.typed.well) is some(field) {
    return "{wording.name(field.name)} draws more than the well supplies, so it gets no proposed starts."
  }

  if open.is_empty() {
    return "No start would help yet, and {outcome} {verb} thirsty."
  }

  "With the starts marked +, {outcome} {verb} thirsty."
}

fn status_line(app: App) {
  match app.notice {
    some(:done(text)) => ui.label(" {text}", style: Style { color: :green })
    some(:problem(text)) => ui.label(" ! {text}", style: Style { color: :red, bold: true })
    none => ui.label(" {app.target().hint()}", style: palette.muted)
  }
}

fn draft_line(edit app: App) {
  ui.row(gap: 1, padding: (1, 0), () => {
    var keys = KeyLine(), is_entered = false
    ui.label(">", style: palette.heading)
    if edit app.activity is :drafting(_, text) { is_entered = ui.text_input("draft", edit text) }
    keys.list(:enter, "keep")

    // Enter goes on down a column, but an answer leaves the cursor on what she was asked about.
    if is_entered {
      app.finish_draft(if app.target() == app.cell() { 1 } else { 0 })
    }

    if keys.is_pressed(:down) { app.finish_draft(1) }
    if keys.is_pressed(:up) { app.finish_draft(-1) }
    if keys.is_pressed(:escape, "cancel") { app.cancel() }
    keys.show()
  })
}

fn removal_dialog(edit app: App, index: Size) {
  name = wording.name(app.season.farm.fields[index].name)
  ui.dialog("remove", "Remove {name} and all its shifts?", () => {
    var keys = KeyLine()
    if keys.is_pressed(:char('y'), "remove it") { app.remove_field() }
    if keys.is_pressed(:escape, "keep it") or keys.is_pressed(:char('n')) { app.cancel() }
    keys.show()
  })
}

fn days_keys(edit app: App) {
  var keys = KeyLine()
  cursor_keys(edit app, edit keys)
  editing_keys(edit app, edit keys)
  if keys.is_pressed(:delete) or keys.is_pressed(:backspace) { _ = app.enter("") }

  is_proposing = app.season.proposal is not none
  if is_proposing {
    if keys.is_pressed(:char('a'), "accept the starts") { app.accept_proposal() }
    if keys.is_pressed(:escape, "drop them") or keys.is_pressed(:char('p')) {
      app.season.drop_proposal()
    }
  } else if keys.is_pressed(:char('p'), "plan") {
    app.season.propose()
  }

  // The rest work either way, but there's room to list only some of them beside a proposal's keys.
  if keys.is_pressed(:char('x'), "clear") { app.clear_accepted() }
  if keys.is_pressed(:char('c'), "sheet", is_listed: not is_proposing) { app.make_sheet() }
  if keys.is_pressed(:char('w'), if is_proposing { "wedges" } else { "wedge" }) {
    app.open_wedges()
  }

  if keys.is_pressed(:char('b'), "breakdown") { app.ask_for_breakdown() }
  if keys.is_pressed(:char('s'), "setup") { app.open(:setup) }
  if keys.is_pressed(:char('r'), "repeat", is_listed: not is_proposing) { app.repeat_above() }
  if keys.is_pressed(:char('t'), "now", is_listed: not is_proposing) { app.go_to_today() }
  if keys.is_pressed(:char('u'), "undo", is_listed: not is_proposing) { app.undo() }
  if keys.is_pressed(:char('q'), "quit") { ui.quit() }
  keys.show(gap: 1)
}

fn setup_keys(edit app: App) {
  // A name may begin with any character, so on one they all start typing, and none is a key.
  is_on_name = app.cell() is :setting(_, :label)
  if is_on_name { type_over_with_any_character(edit app) }

  var keys = KeyLine(has_character_keys: not is_on_name)
  cursor_keys(edit app, edit keys)
  editing_keys(edit app, edit keys, enter_help: "edit")
  if keys.is_pressed(:char('n'), "new field") { app.add_field() }
  if keys.is_pressed(:char('x'), "remove field") { app.ask_to_remove_field() }
  if keys.is_pressed(:char('u'), "undo") { app.undo() }
  if keys.is_pressed(:escape, "table") or keys.is_pressed(:char('s')) { app.open(:days) }
  if keys.is_pressed(:char('q'), "quit") { ui.quit() }
  keys.show()
}

fn wedges_keys(edit app: App) {
  var keys = KeyLine()
  cursor_keys(edit app, edit keys, up_down_help: "wedge", left_right_help: "day")
  editing_keys(edit app, edit keys)
  if keys.is_pressed(:char('m'), "reading") { app.ask_for_reading() }
  if keys.is_pressed(:char('b'), "breakdown") { app.ask_for_breakdown() }
  if keys.is_pressed(:char('r'), "repeat") { app.repeat_above() }
  if keys.is_pressed(:char('u'), "undo") { app.undo() }
  if keys.is_pressed(:escape, "table") or keys.is_pressed(:char('w')) { app.open(:days) }
  if keys.is_pressed(:char('q'), "quit") { ui.quit() }
  keys.show()
}

fn cursor_keys(
  edit app: App,
  edit keys: KeyLine,
  up_down_help: Str = "",
  left_right_help: Str = "",
) {
  if keys.is_pressed(:up, up_down_help) { app.move(down: -1) }
  if keys.is_pressed(:down, up_down_help) { app.move(down: 1) }
  if keys.is_pressed(:left, left_right_help) { app.move(right: -1) }
  if keys.is_pressed(:right, left_right_help) { app.move(right: 1) }
  if keys.is_pressed(:page_up) { app.move(down: -7) }
  if keys.is_pressed(:page_down) { app.move(down: 7) }
}

fn editing_keys(edit app: App, edit keys: KeyLine, enter_help: Str = "") {
  for char in "0123456789.".chars {
    if keys.is_pressed(:char(char)) { app.type_over("{char}") }
  }

  if keys.is_pressed(:enter, enter_help) { app.edit_cell(app.cell()) }
}

fn type_over_with_any_character(edit app: App) {
  ui.on_event(event => {
    :key(:char(char), :plain) = event else return false
    app.type_over("{char}")
    true
  })
}
