// Types into the built program, PROGRAM, on a terminal of its own, and checks what it draws.
//
// It sets up a small farm from nothing, and then plans for a very large one. Whole screens are
// tested with a ui.Session.
import exec
import io
import net
import tasks
import time
import extra/tui

// A script can't import src/keyboard.tests.
const up = "\x1b[A"
const down = "\x1b[B"
const right = "\x1b[C"
const left = "\x1b[D"
const backspace = "\x7f"

// Plays the program's output on `screen`, which is a terminal emulator, until that shows `text`.
fn wait_for(terminal: net.Conn, edit screen: tui.Pane, text: Str) {
  while not screen.frame(0).text().contains(text) {
    output = tasks.limit_waits(60s, () => terminal.next()) catch _ { none }
    _ = screen.push(output else panic("it didn't show {text}, but {screen.frame(0).text()}"))
  }
}

// Each step is some keys, and the text that they should bring up.
fn play(steps: [(Str, Str)]) {
  program = Env.get("PROGRAM") else panic("PROGRAM isn't set")
  options = exec.Start {
    input: :terminal,
    output: :terminal,
    rows: 24,
    columns: 80,
    input_permit: exec.any_input(),
  }

  :started(child) =
    exec.start("{program} farm --today 2027-07-12", options) else panic("it didn't start")
  terminal = Exec.stream(child, :input) else panic("it has no terminal")
  var screen = tui.Pane.new(80, 24, 0)
  for (keys, expected) in steps {
    terminal.add(keys.bytes)
    wait_for(terminal, edit screen, expected)
  }

  terminal.add("q".bytes)

  // Read to the end, since it can't end while the terminal's buffer is full.
  while tasks.limit_waits(10s, () => terminal.next()) is not none {}
  if not exec.wait_for_end(child) is :exited(0) { panic("it didn't end cleanly") }
}

// Forty fields, each of which has run on every other day for a year, and may have a reading and a
// breakdown on each of those days.
fn large_farm(is_corrected: Bool) -> Text {
  first = time.Date.of(2026, 7, 12) else panic("that's a date")
  last = time.Date.of(2027, 7, 11) else panic("that's a date")
  fields = List.filled_by(40, i => {
    dates = first.through(last).filter(date => date.day_number() % 2 == i % 2)
    shifts = dates.map(date => "\"{date}\":\{\"speed\":72}").join(",")
    readings = dates.map(date => "\"{date}\":[[{date.day},\{\"percent\":70,\"hour\":6}]]").join(",")
    breakdowns = dates.map(date => "\"{date}\":\{\"bearing\":{date.day * 10},\"hour\":9}").join(",")
    seen = if is_corrected {
      ",\"readings\":\{{readings}},\"breakdowns\":\{{breakdowns}}"
    } else {
      ""
    }

    "\{\"name\":\"F{i}\",\"shifts\":\{{shifts}}{seen}}"
  })

  weather = `"first_day":"2026-07-12","crop_use":{"2026-07-12":0.2},"rain":{"2027-07-11":5}`
  "\{{weather},\"well\":15000,\"fields\":[{fields.join(",")}]}"
}

fn expect_start_on_sheet() {
  if not io.read_text("farm/crew-2027-07-12.txt").contains("START") {
    panic("the sheet has no start")
  }
}

fn main() {
  plan = [("p", "With the starts marked +"), ("ac", "Saved crew-2027-07-12.txt")]
  play([("", "add a field"), ("nQuail Run\rs{left}.2\r", "First to dry: Quail Run")])
  play([("", "First to dry: Quail Run"), plan[0], plan[1]])
  expect_start_on_sheet()

  for is_corrected in [false, true] {
    io.remove("farm/crew-2027-07-12.txt")
    io.save("farm/farm.json", large_farm(is_corrected))
    play([("", "Fields 1-3 of 40"), plan[0], plan[1]])
    expect_start_on_sheet()
    play([
      ("", "Fields 1-3 of 40"),
      ("x", "Cleared"),
      ("x", "No accepted starts to clear."),
      ("u", "Undone."),
    ])
  }

  // A mistyped year is undone, and a name that begins with a key's letter is typed over.
  play([
    ("", "Fields 1-3 of 40"),
    ("s2072-07-12\rs", "Day 2072"),
    ("u", "At the end of Mon 12 Jul  "),
    ("s{down}quux\rs", "quux "),
  ])

  // The cursor goes to the first field's July 11, and a prompt is emptied before it's answered.
  erase = backspace.repeat(9)
  play([
    ("", "Fields 1-3 of 40"),
    ("{right}{right}{up}wm{erase}33 at 24\r", "33% at 24:00"),
    ("b{erase}360 at 6\r", "! Where the arm stood"),
    ("{erase}\r", "Corrected by probes"),
  ])
}
