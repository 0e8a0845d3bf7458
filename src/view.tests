// These tests type into the view, with no terminal.
import system { FakeDisk }
import ./plane { foot }
import ./plat
import ./reversal
import ./samples {
  block, block_with, bow_tie, home, jogged_block, misworded, plain_block, ranch, tied_block,
}
import ./svg

with Fs, Disk, FileInfo, FileControl = FakeDisk.new()

const up = "\x1b[A"
const page_up = "\x1b[5~"
const ctrl_home = "\x1b[1;5H"
const ctrl_end = "\x1b[1;5F"

type Screen { state: State, session: ui.Session }

fn Screen.new(text: Str, size: (Int, Int) = (100, 30)) -> Screen {
  Fs.files["north/description.txt"] = copy text.bytes
  Screen { state: State.new(folder.open("north"), foot), session: ui.Session.new(size) }
}

fn Screen.frame(edit self) -> tui.Frame {
  edit state = @state
  @session.render((edit provider) => with ui.View = edit provider { show(edit state) })
}

// Returns the text on the screen after these keys are typed.
fn Screen.press(edit self, keys: Str) -> Text {
  @session.send_keys(keys)
  @frame().text()
}

// Puts the caret just before these words.
fn Screen.go_to(edit self, words: Str) -> Text {
  (before, _) = @state.app.text().cut_text(words)
  @press("{ctrl_home}{"\x1b[C".repeat(before.char_count())}")
}

fn saved_text() -> Text { folder.open("north").saved }

const canal_block =
  "Beginning at the well; thence North 900 feet; thence East 1250 feet; thence South 520 feet to "
    + "the canal"

// --- Typing and the caret ---

test "typing, new lines, undo and redo" {
  var screen = Screen.new("")
  expect screen.press("Beginning at\ra post").contains("Beginning at")
  _ = screen.press("{up}!")
  expect screen.state.app.text() == "Beginn!ing at\na post"
  _ = screen.press("\x1a")
  expect screen.state.app.text() == "Beginning at\na post"
  _ = screen.press("\x19")
  expect screen.state.app.text() == "Beginn!ing at\na post"
}

test "a long text scrolls only when the caret leaves the screen" {
  var screen = Screen.new(List.filled_by(100, n => "line {n}.").join("\n"))
  expect screen.press("").contains("line 99.")
  expect screen.press(up.repeat(5)).contains("line 99.")
  expect not screen.press(page_up).contains("line 99.")
  expect screen.press(ctrl_home).contains("line 0.")
  expect screen.frame().cursor == (1, 1)
}

test "the caret's clause is read back" {
  var screen = Screen.new(block)
  expect screen.press("").contains("Clause 4: N 78° W 300 ft")
  expect screen.press(ctrl_home).contains("The starting point.")
  expect screen.press("\x1b[B").contains("Clause 1: N 12° E 640 ft")
}

test "the highlighted edge follows the caret" {
  var screen = Screen.new(block)
  expect ui.highlighted_text(screen.frame()) == "4←"
  _ = screen.press(ctrl_home)
  expect ui.highlighted_text(screen.frame()) == ""
  _ = screen.press("\x1b[B")
  expect ui.highlighted_text(screen.frame()) == "1↑"
}

test "the caret highlights an edge of a tie, the parcel or an exception, and none in opening words" {
  (words, label, reading) = each(
    ("Section", "", "The starting point."),
    ("30 feet", "1↓", "Clause 1: South 30 ft (tie)"),
    (" EXCEPTING a home", "5↑", "Clause 5: North 1,320 ft\n"),
    ("EXCEPTING a home", "", "Exception 1 starts at the parcel's point of beginning."),
    ("South 250", "7↓", "Clause 7: South 250 ft (exception 1)"),
    ("well lot", "", "Exception 2 starts at the parcel's point of commencement."),
    ("East 300", "10→", "Clause 10: East 300 ft (tie to exception 2)"),
    ("West 50", "14←", "Clause 14: West 50 ft (exception 2)"),
    ("the road", "", "Exception 3 needs “at the point of beginning”"),
  )

  var screen = Screen.new("{ranch} Except the road.", (80, 24))
  shown = screen.go_to(words)
  expect shown.contains(reading) and ui.highlighted_text(screen.frame()) == label
  expect shown.contains("○") == (words is "Section" | "well lot")
  expect shown.contains("Sketch  - - tie  ··· exception")
  expect shown.contains("18.737 acres (816,200 sq ft): 20.000 less 1.263 excepted")
}

test "a long tie doesn't shrink the block until the caret goes into it" {
  var near = Screen.new(tied_block, (80, 24))
  var far = Screen.new(tied_block.replace("30 feet", "5280 feet"), (80, 24))
  for shown in [near.press(""), far.press(""), far.go_to("Section"), far.go_to("East 660")] {
    expect shown.lines()[2].contains("●") and shown.lines()[11].contains("⠒⠒⠒⠒⠒⠒⠒⠚")
    expect shown.contains("├─────┤ 500 ft")
  }

  expect far.go_to("5280").contains("2,000 ft") and ui.highlighted_text(far.frame()) == "1↓"
}

// --- The report ---

test "the report follows each key" {
  var screen = Screen.new("")
  expect screen.press("").contains("Type the boundary here")
  expect screen.press("thence North 100 feet; thence East").contains("Clause 2 needs a distance")
  expect screen.press(" 100 feet").contains("Misses the start by 141.42 ft")
  expect screen.press("; thence S 45 W 141.42 fee").contains("No acreage")
  expect screen.press("t").contains("0.115 acres")
  expect screen.press("\x7f").contains("No acreage")
  expect screen.press("\x1a").contains("0.115 acres")
}

test "a refused clause is told of, even behind an earlier part's miss" {
  var screen = Screen.new(misworded[2].replace("North 1320", "North 1350"), (80, 24))
  shown = screen.press("")
  expect shown.contains("the parcel doesn't close") and shown.contains("No fixes yet. Clause 6 has")
  expect not shown.contains("No single slip")
}

test "the screen says when an exception isn't taken off" {
  var screen = Screen.new(jogged_block, (80, 24))
  expect not screen.press("").contains("taken off")
  shown = screen.press(" EXCEPTING the north 30 feet.")
  expect shown.contains("20.000 acres") and shown.contains("Exception 1 isn't taken off")
}

test "a lot's width isn't taken for an edge's length, on the screen or in the sketch" {
  text = """
    Beginning at the well;
    thence North along the west line of the east 330 feet of Lot 4 to the canal;
    thence East 330 feet;
    thence South along the east line of the east 330 feet of Lot 4 to the road;
    thence West 330 feet to the point of beginning.
    """

  var screen = Screen.new(text)
  expect screen.press("").contains("No acreage: clause 1 needs a distance")
  expect screen.state.app.plat.parcel().edge_lines().map(line => line.clause) == [1, 3]
  expect screen.press("\x12").contains("Every clause has to be readable")
  expect screen.press("\x13").contains("Saved") and saved_text() == text
  sketch = Fs.files["north/sketch.svg"]
  expect sketch.contains("No acreage") and not sketch.contains("acres")
}

test "an edge isn't drawn along something else's bearing, and then offered a way back" {
  words = each(
    "southerly 520 feet, from which an oak bears N 80 E",
    "southerly 520 feet, from which an oak bears S 10 E",
    "southerly, at right angles to a line bearing N 89 E, 520 feet",
    "southerly 520 feet, leaving the road that runs east, to the canal",
    "southerly along the canal, S 46 E 520 feet",
  )

  var screen = Screen.new(canal_block.replace("South 520 feet to the canal", "{words}."))
  expect screen.press("").contains("No acreage: clause 3 has a second direction")
  expect screen.state.app.offer.fixes.is_empty()
}

test "the report's lines come in order, and the way back goes before an exception" {
  sides =
    "Commencing at the well; thence South 30 feet to the true point of beginning; thence East "
      + "300 feet; thence South 400 feet; thence West 30 feet"
  var screen = Screen.new("{sides}. EXCEPTING the north 30 feet.")
  expect screen.press("").lines().last_items(9)[..6] == [
    " No acreage: the parcel doesn't close.",
    " Misses the start by 482.6 ft, over the 1 ft tolerance. The way back is N 34°01' W.",
    " Exception 1 isn't taken off, since it has no clauses.",
    " No single slip was found that would explain the miss.",
    " Ctrl-F offers the way back as a last clause.",
    "   Add clause 5: N 34°01' W 482.6 feet (the way back; misses by 0.02 ft)",
  ]

  expect screen.press("\x061").contains("1.515 acres (65,995 sq ft)")
  expect screen.state.app.text()
    == "{sides}; thence N 34°01' W 482.6 feet to the true point of beginning. EXCEPTING the north "
      + "30 feet."
}

test "clauses keep their numbers past those that can't be read, in a tie and in an outline" {
  text =
    "{plain_block} EXCEPTING a lot: Commencing at the point of beginning; thence East 300 feet; "
      + "thence South to the point of beginning; thence East 50 feet; thence 100 feet; thence West 50 "
      + "feet; thence North 100 feet to the point of beginning."
  var screen = Screen.new(text)
  shown = screen.press("\x13")
  expect shown.contains("No acreage: in exception 1, clause 6 needs a distance")
  expect shown.contains("The edges that can be read end 100 ft from the start.")

  sketch = Fs.files["north/sketch.svg"].utf8_lossy()
  labels = sketch.split_text(`"middle">`).filter_map(rest => rest.cut('<').0.to_int())
  expect labels.sorted() == [1, 2, 3, 4, 5, 7, 9, 10]

  screen = Screen.new(text.replace("South to", "South 30 feet to"))
  expect screen.press("").contains("No acreage: in exception 1, clause 8 needs a direction")
}

// --- Ctrl-R ---

test "Ctrl-R reverses the description, and the caret stays with its edge" {
  var screen = Screen.new(block)
  expect screen.press("\x12").contains("Reversed.")
  expect ui.highlighted_text(screen.frame()) == "1→"
  expect screen.press("\x1b[D").contains("Clause 1: S 78° E 300 ft")
  _ = screen.press(each("\x12", "\x1a"))
  expect screen.state.app.text() == block
}

test "Ctrl-R says why it can't" {
  var screen = Screen.new("thence North")
  expect screen.press("\x12").contains("Every clause has to be readable")
  expect screen.state.app.text() == "thence North"
}

test "Ctrl-R leaves the caret with its edge, its tie or its opening words" {
  (words, typed) = each(
    ("Section", "of |Section"),
    ("30 feet", "South |30 feet to the true"),
    ("South 250", "North 250 feet|; thence West 200"),
    ("well lot", "a |well lot"),
    ("300 feet", "East |300 feet"),
    ("East 50", "West 50 feet| to the point"),
  )

  // The parcel's words get shorter, since "an" becomes "a".
  var screen = Screen.new(ranch.replace("East 660", "in an easterly direction, East 660"))
  _ = screen.go_to(words)
  _ = screen.press("\x12|")
  expect screen.state.app.text().contains(typed) and screen.state.app.text().contains("a westerly")
}

test "three sides of a block aren't reversed until the way back is added" {
  text =
    "Beginning at the well; thence North 900 feet to a post; thence East 1250 feet to the barn; "
      + "thence South 520 feet to the canal."
  var screen = Screen.new(text, (80, 24))
  shown = screen.press("\x12")
  expect screen.state.app.text() == text
  expect shown.contains("Not reversed, since the outline doesn't close. Close it first.")
  _ = screen.press("\x061\x12")
  expect screen.state.app.text()
    == "Beginning at the well; thence N 73°05' E 1,306.48 feet to the canal; thence North 520 feet "
      + "to the barn; thence West 1250 feet to a post; thence South 900 feet to the point of "
      + "beginning."
}

test "Ctrl-R names the part that has to be closed" {
  (text, name) = each(
    ("{plain_block} {home.cut_text("; thence North").0}.", "exception 1"),
    ("{canal_block}. {home}", "the parcel"),
  )

  var screen = Screen.new(text, (80, 24))
  expect screen.press("\x12").contains("Not reversed, since {name} doesn't close. Close it first.")
  expect screen.state.app.text() == text
}

test "an outline that arrives, or misses by no more than the tolerance, is still reversed" {
  (last, is_reversed) = each(
    ("North 1230 feet to the point of beginning", true),
    ("North 1319 feet to the well", true),
    ("North 1318 feet to the well", false),
  )

  var screen = Screen.new(plain_block.replace("North 1320 feet to the point of beginning", last))
  expect screen.press("\x12").contains("Reversed.") == is_reversed
}

// --- Ctrl-F ---

test "a slip is suggested, and Ctrl-F and its number fix it" {
  var screen = Screen.new(block_with("460 feet"))
  expect screen.press("").contains("Clause 3: 460 feet → 640 feet (swapped digits; misses by 0 ft)")
  expect screen.press("\x06x3").contains("2  Clause 3")
  fixed = screen.press("2")
  expect fixed.contains("4.408 acres") and not fixed.contains("swapped digits")
  expect screen.state.app.text() == block and ui.highlighted_text(screen.frame()) == "3↓"
  _ = screen.press("\x1a")
  expect screen.state.app.text() == block_with("460 feet")
}

test "Esc leaves the fixes alone, and Ctrl-F says if there are none" {
  var screen = Screen.new(block_with("460 feet"))
  expect not screen.press("\x06\x1b").contains("Press the number")
  expect screen.state.app.text() == block_with("460 feet")
  screen = Screen.new(block_with("777 feet"))
  shown = screen.press("\x06")
  expect shown.contains("No single slip was found") and shown.contains("There's no fix")
}

test "an extra first digit is called that" {
  var screen = Screen.new("""
    Beginning at the well; thence North 640 feet; thence East 300 feet; thence South 1640 feet;
    thence West 300 feet to the point of beginning.
    """)

  expect screen.press("").contains("Misses the start by 1,000 ft")
  shown = screen.press("\x06")
  expect screen.state.app.offer.fixes.size == 2
  expect shown.contains("1  Clause 3: 1640 feet → 640 feet (an extra digit;")
  expect shown.contains("2  Clause 1: 640 feet → 1640 feet (a missing digit;")
}

test "a full list of fixes doesn't pass for all that there are" {
  steps = "thence North 10 feet; thence East 10 feet; ".repeat(10)
  var screen = Screen.new("{steps}thence South 100 feet; thence West 130 feet.", (80, 24))
  expect screen.press("")
    .contains("Found 9 or more slips that would explain the miss. Ctrl-F chooses a fix.")
}

test "an exception's slip is fixed, and then it's taken off" {
  var screen = Screen.new("{tied_block} {home.replace("South 250", "South 520")}", (80, 24))
  shown = screen.press("")
  expect shown.contains("exception 1 doesn't close") and shown.contains("by 270 ft")
  expect shown.contains("Clause 7: 520 feet → 250 feet")
    and shown.contains("Clause 9: 250 feet → 5")
  expect screen.press("\x061").contains("18.852 acres (821,200 sq ft): 20.000 less 1.148 excepted")
}

test "Ctrl-F adds the way back as a last clause, and one Ctrl-Z takes it out again" {
  var screen = Screen.new("", (80, 24))
  listed = "Add clause 4: S 73°05' W 1,306.48 feet (the way back; misses by 0.17 ft)"
  shown = screen.press("{canal_block}.")
  expect shown.contains(listed) and shown.contains("Ctrl-F offers the way back")
  expect shown.contains("No single slip was found") and screen.state.app.offer.fixes.size == 1
  expect screen.press("\x06").contains("1  Add clause 4: S 73°05' W 1,306.48 feet")

  fixed = "{canal_block}; thence S 73°05' W 1,306.48 feet to the point of beginning."
  added = screen.press("1")
  expect added.contains("20.377 acres (887,610 sq ft)") and not added.contains("way back")
  expect screen.state.app.text() == fixed and ui.highlighted_text(screen.frame()) == "4←"
  expect screen.press("!\x1a").contains("20.377 acres") and screen.state.app.text() == fixed
  expect screen.press("\x1a").contains(listed) and screen.state.app.text() == "{canal_block}."
}

test "the way back is listed after the slips, and isn't counted as one" {
  sides =
    "Beginning at the well; thence North 640 feet; thence East 300 feet; thence South 640 feet"
  var screen = Screen.new("{sides} to a post. Containing 4.4 acres.", (80, 24))
  shown = screen.press("")
  expect shown.contains("Found 1 single slip that") and shown.contains("Ctrl-F offers the way back")
  listed = screen.press("\x06")
  expect listed.contains("1  Clause 2: 300 feet → 0.300 feet")
  expect listed.contains("2  Add clause 4: West 300 feet") and not listed.contains("3  ")
  expect screen.press("2").contains("4.408 acres (192,000 sq ft)")
  expect screen.state.app.text()
    == "{sides} to a post; thence West 300 feet to the point of beginning. Containing 4.4 acres."
}

// Each step east could be the slip.
test "the way back takes the ninth place, and the count of slips is still right" {
  (steps, count) = each((7, "7 single"), (8, "8 single"), (9, "9 or more"), (20, "9 or more"))
  stairs = "thence North 10 feet; thence East 10 feet; ".repeat(steps)
  text = "{stairs}thence South {steps * 10} feet; thence West {steps * 10 + 30} feet"
  var screen = Screen.new(text, (80, 24))
  expect screen.press("").contains("Found {count} slips")
  place = min(steps + 1, 9)
  expect screen.press("\x06").contains("{place}  Add clause {steps * 2 + 3}: East 30 feet")
  _ = screen.press("{place}")
  expect screen.state.app.text() == "{text}; thence East 30 feet to the point of beginning"
}

test "the report doesn't speak of a way back that isn't offered" {
  var screen = Screen.new(each(block_with("460 feet"), block_with("777 feet"), "thence N 5 ft"))
  expect not screen.press("").contains("Ctrl-F offers")
}

// --- Ctrl-T ---

test "Ctrl-T chooses the tolerance, which decides the acreage and the fixes" {
  var screen = Screen.new(block_with("643 feet"))
  expect screen.press("").contains("No acreage") and not screen.state.app.offer.fixes.is_empty()
  expect screen.press("\x143\r").contains("within the 3 ft tolerance")
  expect screen.press("").contains("acres (") and screen.state.app.offer.fixes.is_empty()
  expect screen.press("\x142.99\r").contains("No acreage")
  expect screen.state.app.text() == block_with("643 feet")
}

test "a tolerance that isn't a length is refused" {
  var screen = Screen.new(block)
  expect screen.press("\x14{each("", "-1", "two", "1,5", "1000001")}\r").contains("Type a number")
  expect screen.press("\x1b").contains("within the 1 ft tolerance")
}

// --- Saving and quitting ---

test "Ctrl-S saves, and then Ctrl-Q has nothing to ask" {
  var screen = Screen.new(block)
  expect screen.press("!").contains("(not saved)")
  shown = screen.press("\x13")
  expect shown.contains("Saved") and not shown.contains("(not saved)")
  expect saved_text() == "{block}!" and Fs.files["north/sketch.svg"].contains("4.408 acres")
  _ = screen.press("\x11")
  expect screen.session.has_quit()
}

test "Ctrl-Q asks before it drops a change" {
  (key, has_quit, saved) = each(("s", true, "ab"), ("d", true, "a"), ("\x1b", false, "a"))
  var screen = Screen.new("a")
  expect screen.press("b\x11").contains("aren't saved") and not screen.session.has_quit()
  _ = screen.press(key)
  expect screen.session.has_quit() == has_quit and saved_text() == saved
}

test "a save that fails says so, and doesn't quit" {
  var screen = Screen.new("a")
  Fs.free_bytes = 0
  expect screen.press("b\x11s").contains("Couldn't save") and not screen.session.has_quit()
  expect screen.state.unsaved_text() == "ab" and saved_text() == "a"
}

test "another program's change is only overwritten on request" {
  var screen = Screen.new("a")
  Fs.files["north/description.txt"] = copy "theirs".bytes
  expect screen.press("b\x13").contains("Something else has changed") and saved_text() == "theirs"
  expect screen.press("o").contains("Saved") and saved_text() == "ab"
}

test "a description that a word processor has saved in another encoding can be overwritten" {
  var screen = Screen.new("a")
  Fs.files["north/description.txt"] = [0x31, 0x32, 0xb0]  // 12° in Windows-1252
  expect screen.press("b\x13").contains("Something else has changed")
  expect screen.press("o").contains("Saved") and saved_text() == "ab"
}

// --- Whole sessions ---

type Action =
  | write(u8)
  | erase
  | move(u8)
  | undo
  | redo
  | turn_around
  | fix(u8)
  | choose_tolerance(u8)
  | keep(overwrites: Bool)
  | other_editor_saves
  | fill_disk(Bool)

type Actions = List<Action> where it.size <= 16

const snippets = ["1", " ", "\r", "é", "; thence", " thence East 2 ft"]
const moves = [up, "\x1b[B", "\x1b[D", "\x1b[C", page_up, "\x1b[6~", ctrl_home, ctrl_end]

// `saved` is what this editor last read or wrote, and `on_disk` is what any editor last wrote.
data Model { tolerance: Length = foot, saved: Text, on_disk: Text, is_full: Bool = false }

fn Screen.act(edit self, action: Action, edit model: Model) {
  was = copy @state.app.text()
  match action {
    :write(pick) => _ = @press(snippets[pick % snippets.size])
    :erase => _ = @press("\x7f")
    :undo => _ = @press("\x1a")
    :redo => _ = @press("\x19")
    :move(pick) => {
      _ = @press(moves[pick % moves.size])
      expect @state.app.text() == was
    }
    :turn_around => {
      _ = @press("\x12")
      is_unclosed = plat.of(was, model.tolerance).unclosed_part() is not none
      reversed = reversal.reverse(was) catch _ { copy was }
      expect @state.app.text() == if is_unclosed { was } else { reversed }
    }
    :fix(pick) => if not @state.app.offer.fixes.is_empty() {
      index = pick % @state.app.offer.fixes.size
      fixed = @state.app.offer.fixes[index].change.applied_to(was)
      expect @press("\x06{index + 1}").contains("within the") and @state.app.text() == fixed
    }
    :choose_tolerance(feet) => {
      _ = @press("\x14{feet}\r")
      model.tolerance = Int(feet) * foot
      expect @state.app.text() == was
    }
    :keep(overwrites) => @keep(overwrites, edit model)
    :other_editor_saves => if not model.is_full {
      var other = folder.open("north")
      other.save(plat.of(bow_tie, foot), false)
      model.on_disk = bow_tie
    }
    :fill_disk(is_full) => {
      // With just `free_bytes` at 0, removing the old sketch would make room for some saves.
      Fs.max_file_size = if is_full { 0 } else { 1 << 30 }
      model.is_full = is_full
    }
  }
}

fn Screen.keep(edit self, overwrites: Bool, edit model: Model) {
  text = copy @state.app.text()
  var shown = @press("\x13")
  is_asked = model.on_disk != model.saved and model.on_disk != text
  expect shown.contains("Something else has changed") == is_asked
  if is_asked {
    shown = @press(if overwrites { "o" } else { "\x1b" })
  }

  is_written = (overwrites or not is_asked) and not model.is_full
  expect shown.contains("Saved description.txt") == is_written
  if is_written {
    (model.saved, model.on_disk) = (text, text)
    expect Fs.files["north/sketch.svg"] == svg.of(plat.of(text, model.tolerance)).bytes
  }
}

// The text, the sketch, the report and the reading of the last clause.
fn Screen.picture(edit self) -> List<Text> { @press(ctrl_end).lines()[1..].map(line => copy line) }

test "after any actions, the screen and the files are for the words, and none are lost" (
  starts_wrong: Bool,
  has_parts: Bool,
  actions: Actions,
) {
  start = match (has_parts, starts_wrong) {
    (false, false) => copy block
    (false, true) => block_with("460 feet")
    (true, false) => copy ranch
    (true, true) => ranch.replace("South 250", "South 520")
  }

  var screen = Screen.new(start, (100, 50)), model = Model { saved: start, on_disk: start }
  for action in actions {
    screen.act(action, edit model)
    expect saved_text() == model.on_disk
    expect screen.frame().text().contains("(not saved)") == (screen.state.app.text() != model.saved)
  }

  text = copy screen.state.app.text()
  var fresh = Screen {
    state: State { app: App.new(text, model.tolerance), folder: folder.open("north") },
    session: ui.Session.new((100, 50)),
  }

  expect screen.picture() == fresh.picture()
  _ = screen.press("\x11")
  expect screen.session.has_quit() == (text == model.saved)

  // Whatever was done to the words can be undone.
  if not screen.session.has_quit() {
    _ = screen.press("\x1b")
    _ = screen.press("\x1a".repeat(actions.size * 4))
    expect screen.state.app.text() == start
  }
}
