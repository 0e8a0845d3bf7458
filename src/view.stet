// What the screen shows, and what each key does.
import extra/term_ui as ui
import extra/tui
import ./app { App }

// `top_row` is the first row of the wrapped text that's in sight.
pub type State { pub app: App, top_row: Int = 0 }

pub fn State.new(take app: App) -> State { State { app } }

// This runs again after every key, so it changes the app only inside a handler.
pub fn show(edit state: State) {
  if ui.is_pressed(:char('q'), mods: :ctrl, help: "quit") { ui.quit() }
  ui.panel("Description", height: :fill, () => text_pane(edit state))
  ui.key_help()
}

fn text_pane(edit state: State) {
  ui.with_size((columns, rows) => {
    ui.on_event(event => {
      match event {
        :key(:up, :plain) => state.app.move_caret(-1, columns)
        :key(:down, :plain) => state.app.move_caret(1, columns)
        :key(:page_up, :plain) => state.app.move_caret(-rows, columns)
        :key(:page_down, :plain) => state.app.move_caret(rows, columns)
        else => return state.app.handle_event(event)
      }

      true
    })

    ui.canvas((edit frame) => draw_text(edit frame, edit state))
  })
}

// Scrolls just far enough to keep the caret in sight.
fn draw_text(edit frame: tui.Frame, edit state: State) {
  if frame.rows == 0 { return }
  (rows, (caret_column, caret_row)) = state.app.rows(frame.columns, [])
  last_top_row = min(caret_row, max(rows.size - frame.rows, 0))
  state.top_row = max(min(state.top_row, last_top_row), caret_row - frame.rows + 1)

  for row in state.top_row..min(state.top_row + frame.rows, rows.size) {
    frame.put_row(0, row - state.top_row, rows[row])
  }

  frame.cursor = (caret_column, caret_row - state.top_row)
}
