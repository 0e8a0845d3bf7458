import sim
import system { FakeDisk }
import tasks
import ./plane { foot }
import ./samples { block, orchard }

with Fs, Disk, FileInfo, FileControl = FakeDisk.new()

fn save_text(edit folder: Folder, text: Str, may_overwrite: Bool = false) {
  folder.save(plat.of(text, foot), may_overwrite)
}

fn sketch_of(text: Str) -> Text { svg.of(plat.of(text, foot)) }

test "the words are saved exactly, with their sketch" {
  var folder = open("leases/north")
  expect folder.saved == ""
  text = "Peña’s block\r\n{block}"
  save_text(edit folder, text)
  expect open("leases/north").saved == text and folder.saved == text
  expect io.read_text("leases/north/sketch.svg") == sketch_of(text)
}

test "of two editors that save at once, one is told and the other's work is whole" {
  texts = [block, orchard]
  folders = [open("north"), open("north")]
  were_saved = tasks.map_index(2, index => {
    var folder = copy folders[index]
    save_text(edit folder, texts[index]) catch ChangedElsewhere(_) { return false }
    true
  })

  expect were_saved.count(each => each) == 1
  winner = texts[if were_saved[0] { 0 } else { 1 }]
  expect open("north").saved == winner and io.read_text("north/sketch.svg") == sketch_of(winner)
}

test "whatever fails, the words are the old or the new, and any sketch is theirs" {
  var folder = open("north")
  save_text(edit folder, block)
  was_saved = simulate(() => sim.with_crashes(() => {
    var again = copy folder
    save_text(edit again, orchard) catch _ { return false }
    true
  }))

  Disk.restart(Sim.below(9))
  text = open("north").saved
  expect text == orchard or (text == block and not was_saved)
  if was_saved or io.exists("north/sketch.svg") {
    expect io.read_text("north/sketch.svg") == sketch_of(text)
  }
}

test "editors that are interrupted at once each keep their words" {
  texts = [block, orchard, "thence"]
  names = simulate(only: [], () => tasks.map_index(3, index => open("north").rescue(texts[index])))
  for index, name in names { expect io.read_text("north/{name}") == texts[index] }
  expect open("north").rescued == names.sorted()
}

test "words that are said to be kept survive a power cut" {
  name: Text? = simulate(() => open("north").rescue(block) catch _ { none })
  Disk.restart(Sim.below(9))
  if name is some(kept) { expect io.read_text("north/{kept}") == block }
}

test "whatever something else has written is kept until I say to overwrite it" (theirs: List<u8>) {
  var folder = open("north")
  save_text(edit folder, block)
  Fs.files["north/description.txt"] = copy theirs
  if theirs != block.bytes and theirs != orchard.bytes {
    expect save_text(edit folder, orchard) fails ChangedElsewhere {}
    expect Fs.files["north/description.txt"] == theirs
  }

  save_text(edit folder, orchard, may_overwrite: true)
  expect open("north").saved == orchard
}
