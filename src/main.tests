// These tests run the real main on a fake terminal. Time is simulated, so waiting takes no time.
import sockets { FakeSignals }
import system { FakeDisk, FakeEnv, FakeLog, FakeStdin, FakeStdout }
import unix { FakeTerminal }
import ./helpers { each_wrong_dimming }

fn disk_with_design() -> FakeDisk {
  var disk = FakeDisk.new()
  disk.files["my.face"] = copy "screen 29\ndigits HH:MM at 6,12\n".bytes
  disk
}

with Env = FakeEnv { vars: Map(), arguments: ["my.face"] },
  Fs, Disk, FileInfo = disk_with_design(),
  Log = FakeLog.new(),
  Signals = FakeSignals.new(),
  Stdin = FakeStdin { input: [], stays_open: true },
  Stdout, Console = FakeStdout.new(),
  Terminal = FakeTerminal.new()

test "q quits, and the terminal is put back" {
  // If the q were lost, the program would rightly keep running.
  run_as_written()
  Stdin.after(2s, "q")
  expect main() == 0 and Terminal.mode is :normal
  expect Stdout.out.contains("Day 1 of 7")
}

test "Ctrl-C isn't a success" {
  run_as_written()
  Stdin.after(1s, "\x03")
  expect main() == 130
}

test "the terminal is put back after SIGTERM" {
  run_as_written()  // If the signal were lost, the program would rightly keep running.
  Signals.after(1s, :term)
  _ = main()
  expect Terminal.mode is :normal and Signals.exit_signal == :term
}

test "it says so if there's no terminal" {
  Terminal.attached = false
  expect main() == 1 and Log.lines.any(line => line.contains("can't use the terminal"))
}

test "a design that's missing or wrong is reported before the terminal is touched" {
  run_as_written()
  Fs.files["my.face"] = copy "screen 5\nicon at 0,0\n#".bytes
  expect main() == 1
  Fs.files.clear()
  expect main() == 1 and Stdout.out.is_empty()
  expect Log.lines == [
    "wear: my.face: line 2: pixel 0,0 is outside the round screen at 00:00",
    "wear: my.face: no such file or folder",
  ]
}

test "a design that isn't UTF-8 is refused, even if that's only in a comment" {
  run_as_written()
  Fs.files["my.face"] = concat(["screen 9\n// ", [0xFF]])
  expect main() == 1 and Log.lines == ["wear: my.face: it isn't UTF-8 text"]
}

test "a wrong brightness or dim is reported with its line" {
  run_as_written()
  Fs.files["my.face"] = copy "screen 9\n{each_wrong_dimming()}".bytes
  expect main() == 1 and Log.lines[0].starts_with("wear: my.face: line 2: expected")
}

test "a row whose icon is commented out is reported with its line" {
  run_as_written()
  Stdin.after(1s, "q")
  Fs.files["my.face"] = copy "screen 12\nicon at 3,4\n####\n\n// icon at 4,8\n##\n##".bytes
  expect main() == 1
    and Log.lines == ["wear: my.face: line 6: the icon is commented out, but this row isn't"]
}

test "--days sets the length of the run" {
  run_as_written()
  Env.arguments = ["my.face", "--days", "30"]
  Stdin.after(1s, "q")
  expect main() == 0 and Stdout.out.contains("Day 1 of 30")
  Env.arguments = ["my.face", "--days", each("0", "366")]
  expect main() == 2
}

const examples = embed "../examples/"

// With no terminal, main stops once it has loaded the design and judged its patterns. A thorough
// run also damages these files, to look for a panic.
test "the examples load" {
  (_, contents) = examples[each(0..examples.size)]
  Fs.files["my.face"] = copy contents
  Terminal.attached = false
  expect main() == 1 and Log.lines.any(line => line.contains("can't use the terminal"))
}
