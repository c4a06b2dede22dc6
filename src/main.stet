// pivots FOLDER
//
// Follows the soil moisture under each pivot, in a table of days. The farm is saved in FOLDER at
// every change.
import cli
import io
import json
import screen_io { ScreenIo }
import system
import terminal
import time { Date }
import zone { LocalTime, Zone }
import extra/term_ui as ui
import ./app { App }
import ./farm { Farm, FirstDay }
import ./folder
import ./view

// Follows the soil moisture under each pivot, and keeps the farm in FOLDER.
data Options {
  folder: cli.File,
  today: FirstDay?,  // act as if it's the start of this date, such as 2027-07-12
}

Options is cli.Cli { folder as "FOLDER", today as "--today DATE" }

// Files are written only through folder, where each save replaces a whole file or nothing.
claim never uses files except [files.read, folder.lock, folder.save, folder.save_sheet]

// How long the program has to finish after a signal such as SIGTERM.
const time_to_stop = 5s

// How often to read the clock, and to try again after a save has failed.
const tick = 10s

// Esc and a quick second key are two keys, as no key here uses Alt.
const screen_options = ui.Options { uses_mouse: false, uses_alt: false }

type Failure { message: LogLine }

type Calendar = local(Zone) | fixed(Date)

fn Calendar.now(self) -> LocalTime {
  match self {
    :local(place) => place.to_local(Clock.now())
    :fixed(date) => LocalTime { date, time: time.TimeOfDay.from_ms_since_midnight(0) }
  }
}

fn choose_calendar(today: Date?) -> Calendar {
  if today is some(date) { return :fixed(date) }
  :local(zone.local(system.time_zone()) catch e { fail Failure { message: "{e}" } })
}

fn load_or_begin(path: Path, today: Date) -> Farm {
  saved = folder.load(path) catch e {
    fail Failure {
      message: match e {
        io.Error(problem) => "can't read the farm: {problem}"
        json.Error(problem) => "farm.json is damaged, and was left alone: {problem}"
      },
    }
  }

  if saved is some(found) { return found }
  first_day = FirstDay.of(today) else fail Failure { message: "the clock says that it's {today}" }
  Farm { first_day }
}

fn save_changes(path: Path, edit app: App) {
  // A change counts as saved only once the farm as it is now has been saved.
  claim before folder.save(_, saved) { identical(saved, old app.season.farm.value) }
  claim if app.saved_revision != old app.saved_revision { folder.save returned _ }
  claim if succeeds { app.saved_revision == app.season.revision }

  if app.saved_revision == app.season.revision { return }
  folder.save(path, app.season.farm.value)
  app.saved_revision = app.season.revision
  app.save_problem = none
}

// If a save fails, the screen says so until one works.
fn keep_up(path: Path, calendar: Calendar, edit app: App) {
  is_tick = ui.every("tick", tick)
  if is_tick { app.season.set_time(calendar.now()) }
  if ui.has_changed("farm", "{app.season.revision}") or is_tick {
    save_changes(path, edit app) catch e { app.save_problem = "{e}" }
  }
}

fn save_sheet(path: Path, edit app: App) {
  week = app.sheet_to_save.take() else return
  name = folder.save_sheet(path, week) catch e {
    app.notice = :problem("The sheet wasn't saved: {e}")
    return
  }

  app.notice = :done("Saved {name} in the farm's folder.")
}

fn run(options: Options) -> ui.Ending {
  path = options.folder.path()
  calendar = choose_calendar(options.today)
  _lock = folder.lock(path) catch e {
    if e.reason is :busy {
      fail Failure { message: "that farm is open in another window" }
    }

    fail Failure { message: "can't open the folder: {e}" }
  }

  now = calendar.now()
  var app = App(load_or_begin(path, now.date), now)
  (ending, received) = terminal.full_screen(time_to_stop, screen => with ScreenIo = screen.io() {
    ui.run(edit app, screen_options, (edit draft, edit provider) => with ui.View = edit provider {
      view.show(edit draft)
      keep_up(path, calendar, edit draft)
      save_sheet(path, edit draft)
    })
  }) catch e {
    fail Failure { message: "can't use the terminal: {e}" }
  }

  // If a signal stopped the program, it exits by that signal once main has returned.
  if received is some(signal) { Signals.exit_with_signal(signal) }

  save_changes(path, edit app) catch e {
    Console.print(folder.file_text(app.season.farm.value))
    fail Failure { message: "can't save the farm, so it's printed above: {e}" }
  }

  ending
}

pub fn main() -> u8 {
  options = cli.read<Options>("pivots") catch e { return cli.report(e) }
  ending = run(options) catch failure { return io.report(1, "pivots: {failure.message}") }
  match ending {
    :quit => 0
    :interrupted => 130  // as a shell reports Ctrl-C
  }
}
