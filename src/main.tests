// These tests run the real main on a fake terminal. Time is simulated, so waiting takes no time.
import sockets { FakeSignals }
import system { FakeDisk, FakeEnv, FakeLog, FakeStdin, FakeStdout }
import unix { FakeTerminal }
import extra/tui

with Env = FakeEnv { arguments: ["north"] },
  Fs, Disk, FileInfo, FileControl = FakeDisk.new(),
  Log = FakeLog.new(),
  Signals = FakeSignals.new(),
  Stdin = FakeStdin { input: [], stays_open: true },
  Stdout, Console = FakeStdout.new(),
  Terminal = FakeTerminal.new()

// What was on the screen just before the program gave it back.
fn last_screen() -> Text {
  var pane = tui.Pane.new(80, 24, 0)
  _ = pane.push(Stdout.out.cut_bytes("\x1b[?1049l").0)
  pane.frame(0).text()
}

test "a description is typed and saved, and the terminal is put back" {
  // If the key were lost, the program would rightly keep running.
  run_as_written()
  Stdin.after(1s, "thence")
  Stdin.after(2s, "\x13\x11")
  expect main() == 0 and Terminal.mode is :normal
  expect Fs.files["north/description.txt"] == "thence" and Fs.files.has("north/sketch.svg")
}

test "Ctrl-C isn't a success" {
  run_as_written()
  Stdin.after(1s, "\x03")
  expect main() == 130
}

test "the terminal is put back after SIGTERM, and the words are kept" {
  run_as_written()  // If the signal were lost, the program would rightly keep running.
  Stdin.after(500ms, "thence")
  Signals.after(1s, :term)
  _ = main()
  expect Terminal.mode is :normal and Signals.exit_signal == :term
  expect Fs.files["north/unsaved-1.txt"] == "thence"
}

test "the words are kept if the terminal is lost" {
  run_as_written()
  Stdin.input = copy "thence".bytes
  Stdin.stays_open = false
  expect main() != 0 and Fs.files["north/unsaved-1.txt"] == "thence"
}

test "it says so if there's no terminal" {
  Terminal.attached = false
  expect main() == 1 and Log.lines.any(line => line.contains("can't use the terminal"))
}

test "--tolerance sets the tolerance" {
  run_as_written()
  Env.arguments = ["north", "--tolerance", "0.25"]
  Stdin.after(1s, "\x11")
  expect main() == 0 and last_screen().contains("0.25 ft tolerance")
}

test "--tolerance has to be a length" {
  Env.arguments = ["north", "--tolerance=-1"]
  expect main() == 2 and Log.lines.any(line => line.contains("--tolerance takes feet"))
}

test "a description that isn't text is left alone" {
  Fs.files["north/description.txt"] = [0xff]

  // A thorough test damages the arguments, and then the editor opens and needs a way to end.
  Stdin.after(1s, "\x11")
  expect main() == 1 and Fs.files["north/description.txt"] == [0xff]
}

test "Ctrl-C keeps unsaved words apart, and the next session points to them" {
  run_as_written()
  Fs.files["north/description.txt"] = copy "a".bytes
  Fs.files["north/unsaved-1.txt"] = copy "older".bytes
  Stdin.after(1s, "b\x03")
  expect main() == 130
  expect Fs.files["north/description.txt"] == "a" and Fs.files["north/unsaved-1.txt"] == "older"
  expect Fs.files["north/unsaved-2.txt"] == "ab"
  expect view.State.new(folder.open("north"), 0).notice.contains("unsaved-1.txt, unsaved-2.txt")
}

test "words that can't be kept are printed" {
  run_as_written()
  Fs.free_bytes = 0
  Stdin.after(1s, "first\rsecond\x03")
  expect main() == 130 and Stdout.out.ends_with("first\nsecond\n")
}

test "words that are discarded aren't kept" {
  run_as_written()
  Stdin.after(1s, "thence\x11d")
  expect main() == 0 and Fs.files.is_empty()
}
