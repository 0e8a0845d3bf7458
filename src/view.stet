// What the screen shows, and what each key does.
import io
import extra/term_ui as ui
import extra/tui { Style, StyledRange }
import ./app { App }
import ./folder { ChangedElsewhere, Folder }
import ./plane { Length, feet_text }
import ./report { LineKind }
import ./sketch
import ./tokens

const placeholder = """
  Type the boundary here, like this:

  Beginning at the well;
  thence North 12 degrees East 640 feet;
  thence South 78 degrees East 300 feet;
  thence …
  """

// `top_row` is the first row of the wrapped text that's in sight. `notice` is the outcome of the
// last command, which is shown until the next key.
pub type State {
  app: App,
  pub readonly folder: Folder,
  top_row: Int = 0,
  pub readonly notice: Text = "",
  dialog: Dialog? = none,
}

type Dialog = fixes | tolerance(Entry) | unsaved | overwrite

data Entry { typed: Text = "", is_refused: Bool = false }

pub fn State.new(take folder: Folder, tolerance: Length) -> State {
  names = folder.rescued.join(", ")
  notice = if names.is_empty() { "" } else { "An interrupted session left its words in {names}." }
  State { app: App.new(folder.saved, tolerance), folder, notice }
}

pub fn State.unsaved_text(self) -> Str? {
  if @app.text() == @folder.saved { none } else { @app.text() }
}

// This runs again after every key, so it changes the app only inside a handler.
pub fn show(edit state: State) {
  // It only quits with the words saved, or straight after the key that discards them.
  claim never uses ui.quit except [quit, discard]
  claim before discard() { last ui.is_pressed(key) returned true and key == :char('d') }

  ui.intercept_keys(_ => {
    state.notice.clear()
    false
  })

  if ui.is_pressed(:char('s'), mods: :ctrl, help: "save") { _ = save(edit state) }
  if ui.is_pressed(:char('r'), mods: :ctrl, help: "reverse") { reverse(edit state) }
  if ui.is_pressed(:char('f'), mods: :ctrl, help: "fix") { offer_fixes(edit state) }
  if ui.is_pressed(:char('t'), mods: :ctrl, help: "tolerance") {
    state.dialog = :tolerance(Entry {})
  }

  if ui.is_pressed(:char('q'), mods: :ctrl, help: "quit") {
    if state.unsaved_text() is none { quit(state) } else { state.dialog = :unsaved }
  }

  ui.row(height: :fill, () => {
    title = if state.unsaved_text() is none { "Description" } else { "Description (not saved)" }
    ui.panel(title, width: :fill, () => text_pane(edit state))
    ui.panel(sketch.title(state.app.plat), width: :fill, () => {
      ui.canvas((edit frame) => sketch.draw(edit frame, state.app.plat, state.app.caret()))
    })
  })

  report_pane(state.app)
  status_line(state)
  ui.key_help()
  dialog = state.dialog else return
  match dialog {
    :fixes => fixes_dialog(edit state)
    :tolerance(entry) => tolerance_dialog(edit state, entry)
    :unsaved => unsaved_dialog(edit state)
    :overwrite => overwrite_dialog(edit state)
  }
}

// Its height is fixed, so that the text doesn't jump about as the report changes.
fn report_pane(app: App) {
  ui.column(height: :fixed(7), padding: (1, 0), () => {
    for line in report.lines(app.plat, app.offer) {
      style = style_of(line.kind)
      if wraps(line.kind) { ui.text(line.text, style) } else { ui.label(line.text, style) }
    }
  })
}

table style_of(kind: LineKind) -> Style {
  :acreage           => Style { color: :green, bold: true }
  :no_acreage        => Style { color: :red, bold: true }
  :closure or :offer => Style {}
  :warning           => Style { bold: true }
  :refusal           => Style { color: :red }
  :no_slip           => Style { dim: true }
  :fix               => Style { color: :cyan }
}

// The lines about fixes are cut short instead, to leave room for more of them.
fn wraps(kind: LineKind) -> Bool { kind is not :offer | :no_slip | :fix }

fn offer_fixes(edit state: State) {
  if state.app.offer.fixes.is_empty() {
    state.notice = "There's no fix to suggest."
  } else {
    state.dialog = :fixes
  }
}

fn fixes_dialog(edit state: State) {
  ui.dialog("fixes", "Press the number of the fix to make", width: :percent(95), () => {
    var chosen: Size? = none
    for index, fix in state.app.offer.fixes {
      ui.text("{index + 1}  {report.fix(state.app.plat, fix)}")
      if ui.is_pressed(:char(Char('1' + u8(index)))) { chosen = index }
    }

    if chosen is some(index) {
      state.app.apply_fix(index)
      (state.dialog, state.notice) = (none, "Fixed. Ctrl-Z undoes it.")
    }

    if ui.is_pressed(:escape, help: "go back") { state.dialog = none }
    ui.key_help()
  })
}

fn tolerance_dialog(edit state: State, take entry: Entry) {
  ui.dialog("tolerance", "Tolerance", () => {
    ui.text(
      "By how many feet may the outline miss its start? It's now {feet_text(state.app.plat.tolerance)}."
    )
    is_entered = ui.text_input("feet", edit entry.typed)
    tolerance = tokens.read_feet(entry.typed)
    if is_entered { entry.is_refused = tolerance is none }
    if entry.is_refused {
      ui.text("Type a number from 0 to 1,000,000.", style: ui.theme().error)
    }

    state.dialog = :tolerance(entry)

    if is_entered and tolerance is some(chosen) {
      state.app.set_tolerance(chosen)
      state.dialog = none
    }

    if ui.is_pressed(:escape, help: "go back") { state.dialog = none }
    ui.key_help()
  })
}

// Returns whether both the words and the sketch were saved.
fn save(edit state: State, may_overwrite: Bool = false) -> Bool {
  claim if result { state.app.text() == state.folder.saved }

  state.dialog = none
  state.folder.save(state.app.plat, may_overwrite) catch e {
    match e {
      ChangedElsewhere(_) => state.dialog = :overwrite
      io.Error(reason) => state.notice = "Couldn't save {reason}"
    }

    return false
  }

  state.notice = "Saved description.txt and sketch.svg."
  true
}

fn quit(state: State) {
  proved require state.app.text() == state.folder.saved

  ui.quit()
}

fn discard() { ui.quit() }

fn unsaved_dialog(edit state: State) {
  ui.dialog("unsaved", "Quit", () => {
    ui.text("The description has changes that aren't saved.")
    if ui.is_pressed(:char('s'), help: "save") and save(edit state) { quit(state) }
    if ui.is_pressed(:char('d'), help: "discard") { discard() }
    if ui.is_pressed(:escape, help: "go back") { state.dialog = none }
    ui.key_help()
  })
}

fn overwrite_dialog(edit state: State) {
  ui.dialog("overwrite", "Not saved", () => {
    ui.text("Something else has changed description.txt since it was opened here.")
    if ui.is_pressed(:char('o'), help: "overwrite it") { _ = save(edit state, may_overwrite: true) }
    if ui.is_pressed(:escape, help: "go back") { state.dialog = none }
    ui.key_help()
  })
}

fn status_line(state: State) {
  if state.notice.is_empty() {
    reading = report.reading(state.app.plat, state.app.caret())
    ui.label(" {reading}", style: Style { color: :yellow })
  } else {
    ui.label(" {state.notice}", style: Style { bold: true })
  }
}

fn reverse(edit state: State) {
  state.app.reverse() catch refusal {
    state.notice = report.not_reversed(state.app.plat, refusal)
    return
  }

  state.notice = "Reversed. Check any words such as “upstream”, and those in parentheses."
}

fn text_pane(edit state: State) {
  ui.with_size((columns, rows) => {
    ui.on_event(event => {
      match event {
        :key(:up, :plain) => state.app.move_caret(-1, columns)
        :key(:down, :plain) => state.app.move_caret(1, columns)
        :key(:page_up, :plain) => state.app.move_caret(-rows, columns)
        :key(:page_down, :plain) => state.app.move_caret(rows, columns)
        else => return state.app.handle_event(event)
      }

      true
    })

    ui.canvas((edit frame) => draw_text(edit frame, edit state))
  })
}

// Scrolls just far enough to keep the caret in sight.
fn draw_text(edit frame: tui.Frame, edit state: State) {
  if frame.rows == 0 { return }
  (rows, (caret_column, caret_row)) = state.app.rows(frame.columns, text_styles(state.app))
  last_top_row = min(caret_row, max(rows.size - frame.rows, 0))
  state.top_row = max(min(state.top_row, last_top_row), caret_row - frame.rows + 1)

  for row in state.top_row..min(state.top_row + frame.rows, rows.size) {
    frame.put_row(0, row - state.top_row, rows[row])
  }

  if state.app.text().is_empty() {
    for row, line in placeholder.lines() { frame.put(0, row, line, Style { dim: true }) }
  }

  frame.cursor = (caret_column, caret_row - state.top_row)
}

// The words that were read as a direction or a distance are bold. The caret's clause is yellow, as
// its edge is, and one that can't be read is red and underlined.
fn text_styles(app: App) -> List<StyledRange> {
  var ranges = List<StyledRange>()
  current = app.caret().clause_index()
  for index, clause in app.plat.clauses {
    :call(call) = clause.reading else {
      style = Style { color: :red, underline: true }
      ranges.push(StyledRange { start: clause.span.start, end: clause.walk.end, style })
      continue
    }

    color: tui.Color = if index == current { :yellow } else { :usual }
    ranges.push(StyledRange {
      start: clause.span.start,
      end: clause.span.end,
      style: Style { color },
    })

    for span in [call.direction, call.distance] {
      ranges.push(StyledRange {
        start: span.start,
        end: span.end,
        style: Style { color, bold: true },
      })
    }
  }

  ranges
}
