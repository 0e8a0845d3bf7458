// parcel FOLDER
//
// Edits a land description on the terminal.
import cli
import io
import printf
import screen_io { ScreenIo }
import terminal
import extra/term_ui as ui
import ./folder
import ./tokens
import ./view

// Edits the land description in FOLDER/description.txt, and saves its sketch as FOLDER/sketch.svg.
data Options {
  folder: cli.File,
  tolerance: Text = "1",  // how many feet the outline may miss its start by
}

Options is cli.Cli { folder as "FOLDER", tolerance as "-t --tolerance FEET" }

// How long the program has to finish after a signal such as SIGTERM.
const time_to_stop = 5s

// Takes over the terminal, runs the view until it ends, and then puts the terminal back.
fn run_on_screen(edit state: view.State) -> ui.Ending {
  (ending, received) = terminal.full_screen(time_to_stop, screen => with ScreenIo = screen.io() {
    // The mouse is left to the terminal, so that the words can be selected and copied.
    options = ui.Options { uses_mouse: false }
    ui.run(edit state, options, (edit draft, edit provider) => with ui.View = edit provider {
      view.show(edit draft)
    })
  })

  // If a signal stopped the program, it exits by that signal once main has returned.
  if received is some(signal) { Signals.exit_with_signal(signal) }
  ending
}

fn main() -> u8 {
  // However else the editor ends, it tries to keep any unsaved words.
  claim after run_on_screen(_) returned ending { ending is :quit or rescue called }
  claim after run_on_screen(_) failed _ { rescue called }

  options = cli.read<Options>("parcel") catch e { return cli.report(e) }
  tolerance = tokens.read_feet(options.tolerance)
    else return cli.report(cli.invalid("parcel", "--tolerance takes feet, from 0 to 1,000,000"))

  opened = folder.open(options.folder.path()) catch e {
    return io.report(1, "parcel: can't read {e}")
  }

  var state = view.State.new(opened, tolerance)
  ending = run_on_screen(edit state) catch e {
    rescue(state)
    return io.report(1, "parcel: can't use the terminal: {e}")
  }

  // Before a quit, the user has chosen whether to save.
  if ending is :quit { return 0 }
  rescue(state)
  130  // as a shell reports Ctrl-C
}

// Keeps any unsaved words beside the description, or prints them if even that fails.
fn rescue(state: view.State) {
  text = state.unsaved_text() else return
  name = state.folder.rescue(text) catch e {
    for line in text.lines() { Console.print(printf.replace_control_chars(line)) }
    return Log.line("parcel: your unsaved words are printed above, since they can't be saved: {e}")
  }

  Log.line("parcel: your unsaved words are in {name}, in the parcel's folder")
}
