// A parcel's folder, which holds its description and its sketch.
import io
import ./plat { Plat }
import ./svg

// `saved` is the description that this program last read or wrote there, or "" if there was none.
// `rescued` names the files of unsaved words that earlier sessions left.
pub type Folder { path: Path, pub readonly saved: Text, pub readonly rescued: List<Text> }

// Something else has written the description since then.
pub data ChangedElsewhere {}

// How long to wait for another copy of this program to finish saving.
const longest_wait = 2s

const rescue_prefix = "unsaved-"

// The folder needn't exist until it's saved.
pub fn open(path: Path) -> Folder {
  names = io.list_names(path) catch io.Error { reason: :missing, .. } { [] }
  Folder {
    path,
    saved: io.read_text("{path}/description.txt") catch io.Error { reason: :missing, .. } { "" },
    rescued: names.filter(name => name.starts_with(rescue_prefix)),
  }
}

// What something else has written needn't be UTF-8.
fn Folder.read_bytes(self) -> List<u8>? {
  io.read("{@path}/description.txt") catch io.Error { reason: :missing, .. } { none }
}

// The old sketch goes first, so whatever fails, none is left beside words that it isn't for.
pub fn Folder.save(edit self, plat: Plat, may_overwrite: Bool) {
  // Words only count as saved once they've been written, and the sketch that follows is theirs.
  claim @saved == old @saved
    or (@saved == plat.text and any io.save(_, bytes) returned _ { bytes == plat.text.bytes })
  claim if succeeds { @saved == plat.text and io.save.calls.size == 2 }
  claim before io.save(_, bytes) {
    io.remove returned _
      and io.save never failed
      and bytes == if io.save called { svg.of(plat).bytes } else { plat.text.bytes }
  }

  io.make_folders(@path)
  _lock = io.lock("{@path}/", longest_wait)
  if not may_overwrite and @read_bytes() is some(found) {
    if found != @saved.bytes and found != plat.text.bytes { fail ChangedElsewhere {} }
  }

  io.remove("{@path}/sketch.svg")
  io.save("{@path}/description.txt", plat.text)
  @saved = plat.text
  io.save("{@path}/sketch.svg", svg.of(plat))
}

// Keeps words that the user had no chance to save, in a new file. Returns that file's name.
pub fn Folder.rescue(self, text: Str) -> Text {
  io.make_folders(@path)
  var number = 1
  loop {
    name = "{rescue_prefix}{number}.txt"
    number += 1
    io.save_new("{@path}/{name}", text) catch io.Error { reason: :exists, .. } { continue }
    return name
  }
}
