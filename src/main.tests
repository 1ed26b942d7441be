// These tests run the real main on a fake terminal. Time is simulated, so waiting takes no time.
import sockets { FakeSignals }
import system { FakeDisk, FakeEnv, FakeLog, FakeStdin, FakeStdout }
import unix { FakeTerminal }
import ./samples

with Env = FakeEnv.new(),
  Fs, Disk, FileInfo, FileControl = FakeDisk.new(),
  Log = FakeLog.new(),
  Signals = FakeSignals.new(),
  Stdin = FakeStdin { input: [], stays_open: true },
  Stdout, Console = FakeStdout.new(),
  Terminal = FakeTerminal.new()

test "q quits, and the terminal is put back" {
  // If the q were lost, the program would rightly keep running.
  run_as_written()
  Stdin.after(2s, "q")
  expect main() == 0 and Terminal.mode is :normal
  expect Stdout.out.contains("Tramway")
}

test "Ctrl-C isn't a success" {
  run_as_written()
  Stdin.after(1s, "\x03")
  expect main() == 130
}

test "the terminal is put back after SIGTERM" {
  run_as_written()  // If the signal were lost, the program would rightly keep running.
  Signals.after(1s, :term)
  _ = main()
  expect Terminal.mode is :normal and Signals.exit_signal == :term
}

test "it says so if there's no terminal" {
  Terminal.attached = false
  expect main() == 1 and Log.lines.any(line => line.contains("can't use the terminal"))
}

test "it shows the drawing that it's given" {
  run_as_written()
  Fs.files["mossman.txt"] = copy "title: Mossman\n@----A \"\"".bytes
  Env.arguments = ["mossman.txt"]
  Stdin.after(1s, "q")
  expect main() == 0 and Stdout.out.contains("Mossman")
}

test "it says what's wrong with a drawing, and where" {
  run_as_written()
  Fs.files["bad.txt"] = copy "@----A\nbins: 0".bytes
  Env.arguments = ["bad.txt"]
  expect main() == 2
  expect Log.lines == ["cane-railway: line 2: expected a number of bins from 1 to 4294967295"]
}

test "a drawing with 64 ways to a farm is refused, and the farm is named" {
  run_as_written()
  Fs.files["pairs.txt"] = samples.pairs_of_roads(6).into_bytes()
  Env.arguments = ["pairs.txt"]
  expect main() == 2
  expect Log.lines == ["cane-railway: line 2, column 49: there are more than 32 ways to Farm A"]
}

test "it says so if the drawing is missing" {
  run_as_written()
  Env.arguments = ["lost.txt"]
  expect main() == 2 and Log.lines.any(line => line.contains("no such file"))
}

// All that's drawn in half a minute.
fn drawn_with_seed(seed: Str) -> Text {
  Env.arguments = ["--seed", seed]
  Stdout.out.clear()
  Stdin.after(30s, "q")
  expect main() == 0
  Stdout.out.utf8_lossy()
}

test "the same seed gives the same run, and another doesn't" {
  run_as_written()
  first = drawn_with_seed("1")
  expect drawn_with_seed("1") == first and drawn_with_seed("2") != first
}

test "a seed that isn't a number is refused" {
  Env.arguments = ["--seed", "cane"]
  expect main() == 2
}
