// These tests run whole copies of the program on a simulated machine.
import extra/tui
import server/scenarios { HostProcess, becomes_true, power_loss, set_disk_fault, start_command }
import ./main

fn open_farm() -> HostProcess { start_command("home --today 2027-07-05", has_terminal: true) }

fn shows(process: HostProcess, text: Str) -> Bool {
  var pane = tui.Pane.new(80, 24, 0)
  _ = pane.push(process.terminal_output().bytes)
  pane.frame(0).text().contains(text)
}

fn press(process: HostProcess, keys: Str, expected: Str) {
  process.type_text(keys)
  expect becomes_true(1s, () => shows(process, expected))
}

test "a second copy is kept out, and a power cut loses nothing" with scenarios {
  scenarios.run(main.main, autostart: false, () => {
    first = open_farm()
    press(first, "nQuail Run\r", "Quail Run")
    second = open_farm()
    expect second.wait_for_exit(1s) == 1 and shows(second, "open in another window")

    press(first, "s\x1b[D\x1b[D1.25\r", "1.25")
    power_loss()
    press(open_farm(), "", "1.25")
  })
}

test "a save that failed is made once the disk has room" with scenarios {
  scenarios.run(main.main, autostart: false, () => {
    first = open_farm()
    press(first, "nQuail Run\r", "Quail Run")
    set_disk_fault(:full)
    press(first, "137\r", "Not saved")
    set_disk_fault(:ok)
    expect becomes_true(15s, () => not shows(first, "Not saved"))
    power_loss()
    press(open_farm(), "s", "137")
  })
}
