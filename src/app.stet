// The editor's state, and what the user can do to it. Nothing here knows about the screen.
import extra/tui { Editor, Event }

pub type App { editor: Editor }

pub fn App.new(text: Str) -> App { App { editor: Editor.with_text(text, []) } }

pub fn App.text(self) -> Text { @editor.text() }

// The caret's byte offset in the text.
pub fn App.caret(self) -> Size { @editor.before_cursor.size }

// Returns the text wrapped to this width, and the caret's column and row in it.
pub fn App.rows(
  self,
  columns: Size,
  styles: [tui.StyledRange],
) -> (List<List<tui.Run>>, (Int, Int)) {
  most_rows = @editor.before_cursor.size + @editor.after_cursor.size + 1
  @editor.visible_rows(columns, most_rows, styles)
}

// Types, deletes, pastes or moves the caret. Returns false if the event isn't one of those.
pub fn App.handle_event(edit self, event: Event) -> Bool {
  match event {
    :key(:enter, :plain) => @editor.handle_event(:paste("\n"))
    :key(:char('z'), :ctrl) => {
      _ = @editor.undo()
      true
    }
    :key(:char('y'), :ctrl) => {
      _ = @editor.redo()
      true
    }
    :key(:home, :ctrl) => {
      @editor.set_cursor(0)
      true
    }
    :key(:end, :ctrl) => {
      @editor.set_cursor(@text().size)
      true
    }
    else => @editor.handle_event(event)
  }
}

// Moves the caret down through text that's wrapped to this width, or up if `rows` is negative.
pub fn App.move_caret(edit self, rows: Int, columns: Size) {
  for _ in 0..rows.abs() {
    if not @editor.move_by_row(rows > 0, columns) { return }
  }
}
