// Types into the built program, PROGRAM, on a terminal of its own, and checks what it draws.
//
// It opens a description of some 2,000 clauses, adds the way back and undoes that. Next it mends
// the slip, reverses the description twice and saves it. Then it does the same with 400 exceptions,
// which have 2,000 more.
import exec
import io
import net
import settings
import tasks
import extra/tui

// Plays the program's output on `screen`, which is a terminal emulator, until that shows `text`.
fn wait_for(terminal: net.Conn, edit screen: tui.Pane, text: Str) {
  while not screen.frame(0).text().contains(text) {
    output = tasks.limit_waits(10s, () => terminal.next()) catch _ { none }
    _ = screen.push(output else panic("it didn't show {text}, but {screen.frame(0).text()}"))
  }
}

// A staircase of 1,000 steps that are each 10 feet square. `width` should be 10,000 feet.
fn staircase(width: Str) -> Text {
  steps = "thence North 12 degrees East 10 feet; thence South 78 degrees East 10 feet;\n"
  "{steps.repeat(1000)}thence S 12 W 10,000 feet; thence N 78 W {width} feet to the start."
}

// Lots that are 10 feet square, side by side along the staircase's last edge. Each has a tie.
fn lots(count: Size) -> Text {
  List
    .filled_by(count, index => """

      Except a lot, commencing at the point of beginning;
      thence S 78 E {index * 10 + 10} feet to the point of beginning;
      thence N 12 E 10 feet; thence S 78 E 10 feet; thence S 12 W 10 feet; thence N 78 W 10 feet.
      """)
    .join("")
}

fn main() {
  mend_and_save("", "1148.990 acres")

  // Rounding each of the staircase's steps to a millionth of a foot adds a square foot in all.
  mend_and_save(lots(400), "1148.072 acres (50,010,001 sq ft): 1148.990 less 0.918 excepted")
}

fn mend_and_save(exceptions: Str, acreage: Str) {
  io.make_folders("north")
  io.save("north/description.txt", staircase("17,000") + exceptions)

  program = settings.program("PROGRAM") else panic("PROGRAM isn't set")
  options = exec.Start {
    input: :terminal,
    output: :terminal,
    rows: 24,
    columns: 80,
    input_permit: exec.any_input(),
  }

  :started(child) = exec.start("{program} north", options) else panic("it didn't start")
  terminal = Exec.stream(child, :input) else panic("it has no terminal")
  var screen = tui.Pane.new(80, 24, 0)
  wait_for(terminal, edit screen, "Add clause 2003: S 78° E 7,000 feet")
  terminal.add("\x062".bytes)  // Ctrl-F, and the second fix
  wait_for(terminal, edit screen, "by 0 ft, within the 1 ft tolerance")
  terminal.add("\x1a".bytes)  // Ctrl-Z
  wait_for(terminal, edit screen, "Clause 2002: 17,000 feet → 10,000 feet")
  terminal.add("\x061".bytes)  // Ctrl-F, and the first fix
  wait_for(terminal, edit screen, acreage)
  terminal.add("\x12".bytes)  // Ctrl-R
  wait_for(terminal, edit screen, "S 78 E 10,000 feet")
  terminal.add("\x12\x13\x11".bytes)  // Ctrl-R, Ctrl-S and Ctrl-Q

  // Read to the end, since it can't end while the terminal's buffer is full.
  while tasks.limit_waits(10s, () => terminal.next()) is not none {}
  if not exec.wait_for_end(child) is :exited(0) { panic("it didn't end cleanly") }
  if io.read_text("north/description.txt") != staircase("10,000") + exceptions {
    panic("the words are wrong")
  }

  if not io.read_text("north/sketch.svg").contains(acreage) { panic("the sketch is wrong") }
}
