// The editor's state, and what the user can do to it. Nothing here knows about the screen.
import extra/tui { Editor, Event }
import ./clauses
import ./fixes { Offer }
import ./parts
import ./plane { Length }
import ./plat { Caret, Plat }
import ./refusals { NotReversed }
import ./reversal
import ./tract

// `plat` and `offer` are worked out again whenever the text or the tolerance changes.
pub type App { editor: Editor, pub readonly plat: Plat, pub readonly offer: Offer }
  claim @plat.text == @editor.text()
  claim identical(@plat, plat.of(@plat.text, @plat.tolerance))
  claim every laid in @plat.tracts { tract.is_surveyed(laid, @plat.tolerance) }
  claim @offer == fixes.suggest(@plat)
  claim every fix in @offer.fixes { fixes.is_borne_out(fix, @plat) }

pub fn App.new(text: Str, tolerance: Length) -> App {
  claim result.text() == text and result.plat.tolerance == tolerance

  App.of(Editor.with_text(text, []), tolerance)
}

fn App.of(take editor: Editor, tolerance: Length) -> App {
  current = plat.of(editor.text(), tolerance)
  App { editor, offer: fixes.suggest(current), plat: current }
}

pub fn App.text(self) -> Str { @plat.text }

pub fn App.caret(self) -> Caret { @plat.caret_at(@editor.before_cursor.size) }

// Returns the text wrapped to this width, and the caret's column and row in it.
pub fn App.rows(
  self,
  columns: Size,
  styles: [tui.StyledRange],
) -> (List<List<tui.Run>>, (Int, Int)) {
  most_rows = @text().size + 1
  @editor.visible_rows(columns, most_rows, styles)
}

// Types, deletes, pastes or moves the caret. Returns false if the event isn't one of those.
pub fn App.handle_event(edit self, event: Event) -> Bool {
  is_handled = apply_event(edit @editor, event)
  if @editor.text() != @plat.text { self = App.of(@editor, @plat.tolerance) }
  is_handled
}

fn apply_event(edit editor: Editor, event: Event) -> Bool {
  match event {
    :key(:enter, :plain) => _ = editor.handle_event(:paste("\n"))
    :key(:char('z'), :ctrl) => _ = editor.undo()
    :key(:char('y'), :ctrl) => _ = editor.redo()
    :key(:home, :ctrl) => editor.set_cursor(0)
    :key(:end, :ctrl) => editor.set_cursor(editor.text().size)
    else => return editor.handle_event(event)
  }

  true
}

// Moves the caret down through text that's wrapped to this width, or up if `rows` is negative.
pub fn App.move_caret(edit self, rows: Int, columns: Size) {
  for _ in 0..rows.abs() {
    if not @editor.move_by_row(rows > 0, columns) { return }
  }
}

// Walks each outline the other way, as one undo step. The caret stays with its edge.
pub fn App.reverse(edit self) {
  claim if fails { @text() == old @text() }
  claim if succeeds {
    reversal.reverse(old @text()) returns reversed and @text() == reversed
  }

  // The last corner's words stay last, which is only right if that corner is the start.
  claim succeeds
    == (reversal.reverse(old @text()) returns _
      and every laid in old @plat.tracts { tract.comes_back(laid, old @plat.tolerance) })
  claim @plat.tolerance == old @plat.tolerance

  reversed = reversal.reverse(@text())
  if @plat.unclosed_part() is some(part) { fail NotReversed.unclosed(part) }
  @rewrite(reversed, @caret_in(reversed))
}

// Returns where the caret belongs in the reversed words. Earlier parts may have changed in size.
fn App.caret_in(self, reversed: Str) -> Size {
  caret = @editor.before_cursor.size
  number = @plat.part_at(caret)
  (was, now) = (@plat.tracts[number].part, parts.read(reversed)[number])
  index =
    clauses.index_at(was.outline, caret) else return now.opening.start + (caret - was.opening.start)
  now.outline[was.outline.size - 1 - index].walk.end
}

// Makes one of the fixes on offer, as one undo step, and leaves the caret after the new words.
pub fn App.apply_fix(edit self, index: Size) {
  require index < @offer.fixes.size

  claim @text() == old @offer.fixes[index].change.applied_to(@text())

  // The way back only adds words. All that came before and after them stays as it was.
  claim if (old @offer.fixes[index].change) is :way_back(back) {
    @text() == "{(old @text())[..back.at]}{back.phrase}{(old @text())[back.at..]}"
  }

  claim @plat.is_complete() and @plat.tracts[old @plat.reported_part()].outline.closes
  claim @plat.tolerance == old @plat.tolerance

  change = @offer.fixes[index].change
  @rewrite(change.applied_to(@text()), change.end())
}

pub fn App.set_tolerance(edit self, tolerance: Length) {
  claim @plat.tolerance == tolerance and @text() == old @text()

  self = App.of(@editor, tolerance)
}

fn App.rewrite(edit self, text: Str, caret: Size) {
  claim @text() == text and @plat.tolerance == old @plat.tolerance

  // The library claims nothing about the text that this leaves.
  @editor.set_text(text[..caret], text[caret..])
  if @editor.text() != text { panic("the editor holds the words that it's given") }
  self = App.of(@editor, @plat.tolerance)
}
