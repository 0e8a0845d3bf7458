// A parcel's folder, which holds its description and its sketch.
import io
import ./plat { Plat }
import ./svg

// `saved` is the description that this program last read or wrote there, or "" if there was none.
pub type Folder { path: Path, pub readonly saved: Text }

// Something else has written the description since then.
pub data ChangedElsewhere {}

// How long to wait for another copy of this program to finish saving.
const longest_wait = 2s

// The folder needn't exist until it's saved.
pub fn open(path: Path) -> Folder { Folder { path, saved: read_description(path) else "" } }

fn read_description(path: Path) -> Text? {
  io.read_text("{path}/description.txt") catch io.Error { reason: :missing, .. } { none }
}

// The old sketch goes first, so whatever fails, none is left beside words that it isn't for.
pub fn Folder.save(edit self, plat: Plat, may_overwrite: Bool) {
  io.make_folders(@path)
  _lock = io.lock("{@path}/", longest_wait)
  if not may_overwrite and read_description(@path) is some(found) {
    if found != @saved and found != plat.text { fail ChangedElsewhere {} }
  }

  io.remove("{@path}/sketch.svg")
  io.save("{@path}/description.txt", plat.text)
  @saved = plat.text
  io.save("{@path}/sketch.svg", svg.of(plat))
}
