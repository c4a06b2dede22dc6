// These tests run whole copies of the program on a simulated machine.
import extra/tui
import server/scenarios {
  HostProcess, becomes_true, power_loss, read_file, set_disk_fault, start_command, wait,
}
import ./keyboard { left }
import ./main

fn open_farm() -> HostProcess { start_command("home --today 2027-07-05", has_terminal: true) }

fn shows(process: HostProcess, text: Str) -> Bool {
  var pane = tui.Pane.new(80, 24, 0)
  _ = pane.push(process.terminal_output().bytes)
  pane.frame(0).text().contains(text)
}

fn press(process: HostProcess, keys: Str, expected: Str) {
  process.type_text(keys)
  expect becomes_true(1s, () => shows(process, expected))
}

test "a second copy is kept out, and a power cut loses nothing" with scenarios {
  scenarios.run(main.main, autostart: false, () => {
    first = open_farm()
    press(first, "nQuail Run\r", "Quail Run")
    second = open_farm()
    expect second.wait_for_exit(1s) == 1 and shows(second, "open in another window")

    press(first, "s{left}{left}1.25\r", "1.25")
    power_loss()
    press(open_farm(), "", "1.25")
  })
}

test "accepting and clearing are each saved at once" with scenarios {
  scenarios.run(main.main, autostart: false, () => {
    press(open_farm(), "nQuail Run\rs{left}.2\rpa", "The starts are in the table")
    power_loss()
    press(open_farm(), "x", "Cleared")
    power_loss()
    press(open_farm(), "x", "No accepted starts to clear.")
  })
}

test "a save that failed is made once the disk has room" with scenarios {
  scenarios.run(main.main, autostart: false, () => {
    first = open_farm()
    press(first, "nQuail Run\r", "Quail Run")
    set_disk_fault(:full)
    press(first, "137\r", "Not saved")
    set_disk_fault(:ok)
    expect becomes_true(15s, () => not shows(first, "Not saved"))
    power_loss()
    press(open_farm(), "s", "137")
  })
}

// Each of the two entries is one save, and the disk may fail or the power go at any point in
// either.
test "a crash or a failing disk during a save leaves a whole farm, and no older one"
    with scenarios {
  set_time_limit(120s)
  scenarios.run(main.main, autostart: false, () => {
    first = open_farm()
    press(first, "nQuail Run\r", "Quail Run")
    simulate(() => {
      for keys in ["137\r", "650\r"] {
        first.type_text(keys)
        wait(1s)
      }
    })

    shows_both = shows(first, "{"Flow (gal/min)".pad_end(29)}650")
    looks_saved = shows_both and not shows(first, "Not saved")
    power_loss()
    saved = json.decode_saved<Farm>(read_file("home/farm.json") else panic("the farm is gone"))
    expect saved.fields.map(field => field.name) == ["Quail Run"]
    settings = (Int(saved.fields[0].acres), Int(saved.fields[0].flow))
    expect [(120, 500), (137, 500), (137, 650)].has(settings)
    if looks_saved { expect settings == (137, 650) }
    press(open_farm(), "", "Quail Run")
  })
}
