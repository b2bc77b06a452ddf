// These tests run the real main on a fake terminal. Time is simulated, so waiting takes no time.
import sockets { FakeSignals }
import system { FakeDisk, FakeEnv, FakeLog, FakeStdin, FakeStdout }
import unix { FakeTerminal }
import ./samples { example }

fn disk_with_example() -> FakeDisk {
  var disk = FakeDisk.new()
  disk.files["web.plan"] = copy example.bytes
  disk
}

with Env = FakeEnv { vars: Map(), arguments: ["web.plan"] },
  Fs, Disk, FileInfo, FileControl = disk_with_example(),
  Log = FakeLog.new(),
  Signals = FakeSignals.new(),
  Stdin = FakeStdin { input: [], stays_open: true },
  Stdout, Console = FakeStdout.new(),
  Terminal = FakeTerminal.new()

test "q quits, and the terminal is put back" {
  // If the q were lost, the program would rightly keep running.
  run_as_written()
  Stdin.after(2s, "q")
  expect main() == 0 and Terminal.mode is :normal
  expect Stdout.out.contains("Unpack Debian")
}

test "Ctrl-C isn't a success" {
  run_as_written()
  Stdin.after(1s, "\x03")
  expect main() == 130
}

test "the terminal is put back after SIGTERM" {
  run_as_written()  // If the signal were lost, the program would rightly keep running.
  Signals.after(1s, :term)
  _ = main()
  expect Terminal.mode is :normal and Signals.exit_signal == :term
}

test "it says so if there's no terminal" {
  Terminal.attached = false
  expect main() == 1 and Log.lines.any(line => line.contains("can't use the terminal"))
}

test "a mistake in the plan is reported with its line" {
  run_as_written()
  Fs.files["web.plan"] = copy "step A\ntakes ages".bytes
  expect main() == 1
  expect Log.lines == ["layers: line 2: expected a duration, such as 40s or 2m30s"]
}

test "a file that isn't UTF-8 doesn't open" {
  run_as_written()
  Env.arguments = ["bad.plan"]
  Fs.files["bad.plan"] = [0xFF]
  expect main() == 1 and Log.lines == [`layers: "bad.plan": it isn't UTF-8 text`]
}

test "a folder doesn't open" {
  run_as_written()
  Env.arguments = ["folder"]
  io.make_folders("folder")
  expect main() == 1 and Log.lines == [`layers: "folder": it's a folder`]
}

test "the plan has to be named" {
  run_as_written()
  Env.arguments = []
  expect main() == 2
}

test "a plan that doesn't exist is made only if it's saved" {
  run_as_written()
  Fs.files.clear()
  keys = each("q", "e\x13sq")
  Stdin.after(1s, keys)
  expect main() == 0 and Fs.files.has("web.plan") == (keys != "q")
}
