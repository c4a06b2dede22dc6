// These tests run the real main on a fake terminal. Time is simulated, so waiting takes no time.
import sockets { FakeSignals }
import system { FakeDisk, FakeEnv, FakeLog, FakeStdin, FakeStdout }
import tasks
import unix { FakeTerminal }
import ./keyboard { down, page_down, right, up }
import ./samples { july, two_fields }

with Env = FakeEnv { vars: Map(), arguments: ["home"] },
  Fs, Disk, FileInfo, FileControl = FakeDisk.new(),
  Log = FakeLog.new(),
  Signals = FakeSignals.new(),
  Stdin = FakeStdin { input: [], stays_open: true },
  Stdout, Console = FakeStdout.new(),
  Terminal = FakeTerminal.new()

fn set_today(date: Date) { Env.arguments = ["home", "--today", "{date}"] }

fn put_on_disk(saved: Farm) {
  Fs.files["home/farm.json"] = copy folder.file_text(saved).bytes
}

// The next run opens this farm, with this date as today.
fn set_up(saved: Farm, today: Date) {
  put_on_disk(saved)
  set_today(today)
}

fn farm_on_disk() -> Farm { folder.load("home") else panic("the farm was saved") }

test "q quits, and the terminal is put back" {
  // If the q were lost, the program would rightly keep running.
  run_as_written()
  Stdin.after(1s, "s1.5\r")
  Stdin.after(2s, "q")
  expect main() == 0 and Terminal.mode is :normal
  expect Stdout.out.contains("1.50")
}

test "Ctrl-C isn't a success" {
  run_as_written()
  Stdin.after(1s, "\x03")
  expect main() == 130
}

test "the terminal is put back after SIGTERM" {
  run_as_written()  // If the signal were lost, the program would rightly keep running.
  Signals.after(1s, :term)
  _ = main()
  expect Terminal.mode is :normal and Signals.exit_signal == :term
}

test "with no terminal, the program says so and fails" {
  Terminal.attached = false
  expect main() == 1 and Log.lines.any(line => line.contains("can't use the terminal"))
}

test "the farm is saved, and is there the next time" {
  run_as_written()
  Stdin.after(1s, "nQuail Run\rq")
  expect main() == 0
  Stdout.out.clear()
  Stdin.after(1s, "q")
  expect main() == 0 and Stdout.out.contains("Quail Run")
}

test "any farm reads back as it was saved" (
  drawn: samples.SomeFarm,
  seen: samples.SomeCorrections,
) {
  saved = seen.of(drawn.farm())
  expect json.decode_saved<Farm>(folder.file_text(saved)) == saved
}

test "a farm that doesn't say which shifts were proposed has only typed ones" {
  saved = json.decode_saved<Farm>(
    `{"first_day":"2027-07-05","fields":[{"name":"North","shifts":{"2027-07-06":{"speed":72}}}]}`
  )
  expect saved.fields[0].shifts.values() == [farm.Shift { speed: 72, was_proposed: false }]
}

test "a file that isn't a farm is left alone" {
  run_as_written()
  text = each("shopping list", "\{}", folder.file_text(two_fields()).replace("600", "-600"))
  Fs.files["home/farm.json"] = copy text.bytes
  expect main() == 1 and Fs.files["home/farm.json"] == text.bytes
  expect Log.lines.any(line => line.contains("farm.json is damaged"))
}

test "a farm that can't be saved says so, and is printed at the end" {
  run_as_written()
  Fs.free_bytes = 0
  Stdin.after(1s, "nQuail Run\r")
  Stdin.after(2s, "q")
  expect main() == 1
  expect Stdout.out.contains("Not saved") and Stdout.out.contains(`"name": "Quail Run"`)
}

test "the table moves on with the clock" {
  run_as_written()
  tomorrow = time.date(Clock.now() + 24h)
  first_day = FirstDay.of(time.date(Clock.now())) else panic("the fake clock is out of range")
  put_on_disk(Farm { ..two_fields(), first_day })

  // Start at five to midnight, and type ten minutes later.
  _ = tasks.sleep(tomorrow.start_of_day() - 5m - Clock.now())
  Stdin.after(10m, "t1\rq")
  expect main() == 0
  expect folder.load("home") is some(saved) and saved.rain.keys() == [tomorrow]
}

test "--today sets the date" {
  run_as_written()
  Env.arguments = ["home", "--today", "2027-07-09"]
  Stdin.after(1s, "nq\rq")
  expect main() == 0 and folder.load("home")?.first_day == july(9)
}

test "c saves the selected week's sheet, once the proposed starts are accepted" {
  run_as_written()
  set_up(two_fields(), today: july(7))
  Stdin.after(1s, "pcq")
  expect main() == 0 and not Fs.files.has("home/crew-2027-07-05.txt")

  Stdin.after(1s, "pac{page_down}cq")
  expect main() == 0 and Fs.files.has("home/crew-2027-07-12.txt")
  expect io.read_text("home/crew-2027-07-05.txt").contains("Wed 7 Jul\n  [ ] 00:00  South  START")
}

test "the README's example goes from the sample farm to the sheet that it shows" {
  run_as_written()
  set_up(samples.example(), today: july(11))
  Stdin.after(1s, "pa{page_down}cq")
  expect main() == 0 and Stdout.out.contains("First to dry: Quail Run 190-200°, Wed 14 Jul 14:00")
  expect io.read_text("home/crew-2027-07-12.txt").contains("""
    Mon 12 Jul
      [ ] 00:00  Quail Run   START at 60°/day         arm at 165°
      [ ] 00:00  Section 9   START at 90°/day         arm at 90°

    Tue 13 Jul
    """)
}

test "parked days are saved, and stay off the sheet" {
  run_as_written()
  set_up(samples.example(), today: july(9))
  to_july_13 = right.repeat(3) + down.repeat(4)
  Stdin.after(1s, "{to_july_13}0\rrpaq")
  expect main() == 0

  Stdin.after(1s, "{to_july_13}cq")
  expect main() == 0
  saved = farm_on_disk()
  expect saved.fields[1].shifts.get(july(each(13, 14))) == farm.Shift { speed: 0 }

  week = io.read_text("home/crew-2027-07-12.txt")
  parked_days =
    week.cut_text("Tue 13 Jul").1?.cut_text("Thu 15 Jul").0 else panic("it has each day")
  expect parked_days.lines()
    .all(line => not line.contains("Quail Run") or line.contains("is thirsty"))
}

test "x clears shifts that were accepted before the farm was closed, and they stay gone" {
  run_as_written()
  set_up(samples.example(), today: july(11))
  Stdin.after(1s, "pa{down}{down}2\rq")
  expect main() == 0
  var expected = farm_on_disk()
  for edit field in expected.fields { field.shifts.retain((date, _) => date < july(14)) }

  set_today(july(14))
  for message in ["Cleared 22 shifts.", "No accepted starts to clear."] {
    Stdout.out.clear()
    Stdin.after(1s, "x")
    Stdin.after(2s, "q")
    expect main() == 0 and Stdout.out.contains(message) and folder.load("home") == expected
  }
}

test "a reading is there when the farm is opened again, even on an earlier day" {
  run_as_written()
  set_up(samples.example(), today: july(10))
  Stdin.after(1s, "{right.repeat(4)}{up}w{up.repeat(8)}m60 at 6\rq")
  expect main() == 0
  saved = farm_on_disk()
  expect saved.fields[2].reading(july(9), 0) == farm.Reading { percent: 60, hour: 6 }

  set_today(july(each(10, 8)))
  Stdout.out.clear()
  Stdin.after(1s, "q")
  expect main() == 0 and Stdout.out.contains("*57%")
}

test "a breakdown is saved, and counts even if the farm is opened before its time" {
  run_as_written()
  set_up(samples.example(), today: july(10))
  Stdin.after(1s, "{right}{right}{up}b250 at 6\rq")
  expect main() == 0

  set_today(july(each(10, 6)))
  Stdin.after(1s, "pacq")
  expect main() == 0
  expect io.read_text("home/crew-2027-07-05.txt")
    .contains("! Home Place stood at 250° until 06:00.")
}

test "a saved farm whose fields share a name opens, but has no sheet until one is renamed" {
  run_as_written()
  var saved = two_fields()
  saved.fields[1].name = "NORTH"
  set_up(saved, today: july(7))
  Stdin.after(1s, "cq")
  expect main() == 0 and not Fs.files.has("home/crew-2027-07-05.txt")

  Stdin.after(1s, "s{down}{down}1\rscq")
  expect main() == 0 and Fs.files.has("home/crew-2027-07-05.txt")
}

test "the screen says so if the sheet can't be saved" {
  run_as_written()
  Fs.free_bytes = 0
  Stdin.after(1s, "sc")
  Stdin.after(2s, "q")
  expect main() == 0 and Stdout.out.contains("The sheet wasn't saved")
}
