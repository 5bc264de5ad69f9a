import system { FakeDisk }
import ./made_up { fingerprint }

with Fs, Disk, FileInfo, FileControl = FakeDisk.new()

fn on_set() -> Recorder {
  for path in ["cards/A/one", "raid/one", "ssd/one"] { Fs.files[path] = "red".bytes }
  folders = Folders { cards: "cards", roots: ["raid", "ssd"], records: "log/records" }
  prepare(folders, "log/records")
  Recorder.of(folders) else panic("it has a folder")
}

fn takes(contents: [Str]) -> Clips { Map.of(contents, bytes => (copy bytes, fingerprint(bytes))) }

fn Recorder.shelf(edit self) -> Shelf {
  var shelf = Shelf {}
  @refresh(edit shelf)
  shelf
}

fn by_hand(name: Str, contents: [Str]) {
  io.make_folders("log")
  io.make_folders("log/records", durable: false)
  io.save("log/records/{name}", record.format(takes(contents)), durable: false)
}

test "the folder is made at the start, and not by a later save or refresh" {
  var recorder = on_set(), shelf = recorder.shelf()
  expect shelf == Shelf {} and Fs.is_folder("log/records")
  removed: Path = each("log", "log/records")
  io.remove_tree(removed)
  expect recorder.save(edit shelf, "A", takes(["red"])) fails Unavailable { .. }
  expect recorder.shelf().problem == "the records folder can't be read: no such file or folder"
  expect not Fs.is_folder(removed.display())
}

test "anything with a record's name is on the shelf, even if it can't be read" {
  var recorder = on_set()
  for name in ["A.1.record", "A.5.record", "notes.txt"] { by_hand(name, ["red"]) }
  by_hand("A.2.record", [])
  io.make_folders("log/records/A.3.record")
  file_details.make_symlink("A.1.record", "log/records/A.4.record")
  Fs.denied = ["log/records/A.5.record"]
  expect recorder.shelf().records.map((name, found) => (name.shown(), found.clips.size))
    == [("A.1", 1), ("A.2", 0), ("A.3", 0), ("A.4", 0), ("A.5", 0)]
}

test "records stay on the shelf while their folder can't be listed" {
  var recorder = on_set()
  by_hand("A.1.record", ["red"])
  before = recorder.shelf()
  var shelf = copy before
  io.rename("log/records", "log/away")
  io.save("log/records", "")
  recorder.refresh(edit shelf)
  expect shelf == Shelf { ..before, problem: "the records folder can't be read: it isn't a folder" }
  io.remove("log/records")
  io.rename("log/away", "log/records")
  recorder.refresh(edit shelf)
  expect shelf == before
}

test "a folder that goes just after it's listed doesn't make its records unreadable" {
  var recorder = on_set()
  by_hand("A.1.record", ["red"])
  names = recorder.list()
  io.rename("log/records", "log/away")
  expect recorder.read(names[0]) fails Unavailable { .. }
}

test "a record that was put there by hand survives a power cut once it has been read" {
  var recorder = on_set()
  io.remove("log/records")  // Its folder is put there by hand too.
  by_hand("A.1.record", ["red"])
  shelf = recorder.shelf()
  expect shelf.records.values() == [Record { clips: takes(["red"]), is_flushed: true }]
  Disk.restart(each(0..9))
  expect recorder.shelf() == shelf
}

test "a record whose flush failed is never taken for flushed" {
  var recorder = on_set()
  by_hand("A.1.record", ["red"])
  Fs.failing_syncs = 1
  for _ in 0..2 {
    expect recorder.shelf().records.values() == [Record { clips: takes(["red"]) }]
  }
}

test "no folder is made once its path leads to a card or a root" {
  var recorder = on_set()
  target: Path = each("cards", "cards/A", "raid", "ssd")
  io.remove_tree("log")
  file_details.make_symlink(target, "log")
  expect prepare(recorder.folders, recorder.path) fails Unavailable { .. }
  expect recorder.shelf().problem is some(problem) and problem.contains("is within the")
  expect not io.exists("{target}/records")
}

test "a record gets one more than its own card's highest number, and is there after a power cut" {
  var recorder = on_set()
  for name in ["A.2.record", "A.10.record", "A.9.record", "AB.20.record", "A.30.1.record"] {
    by_hand(name, [])
  }

  var shelf = recorder.shelf()
  for card in ["A", "B", "A"] { recorder.save(edit shelf, card, takes(["red"])) }
  Disk.restart(each(0..9))
  for name in ["A.11.record", "A.12.record", "B.1.record"] {
    expect io.read_text("log/records/{name}") == record.format(takes(["red"]))
    expect shelf.records[RecordName.of_file(name) else panic("it's valid")].serves(takes(["red"]))
  }
}

test "a name that's taken meanwhile is left alone, and serves if it has all the lines" {
  var recorder = on_set(), shelf = recorder.shelf()
  has_all = each(true, false)
  theirs: List<Str> = if has_all { ["red", "tan"] } else { ["tan"] }
  by_hand("A.1.record", theirs)
  recorder.save(edit shelf, "A", takes(["red"]))
  expect shelf.records.values().map(found => found.clips)
    == if has_all { [takes(theirs)][..] } else { [takes(theirs), takes(["red"])][..] }
  expect recorder.shelf() == shelf
}

test "whichever call fails, a record is whole or absent, and only serves if it will last" {
  var recorder = on_set(), shelf = recorder.shelf()
  if each(true, false) {
    Fs.failing_calls = [each(0..40)]
  } else {
    Fs.failing_changes = [each(0..12)]
  }

  recorder.save(edit shelf, "A", takes(["red"])) catch _ {}
  (Fs.failing_calls, Fs.failing_changes) = ([], [])
  Disk.restart(each(0..4))
  lasting = recorder.shelf().records.values()
  expect lasting.all(found => found.clips == takes(["red"]))
  expect not lasting.is_empty() or not shelf.records.any((_, found) => found.serves(takes(["red"])))
}

test "no record is saved once the folder's path leads to a card or a root" {
  var recorder = on_set(), shelf = recorder.shelf()
  target: Path = each("../cards", "../cards/A", "../raid")
  io.remove("log/records")
  file_details.make_symlink(target, "log/records")
  expect recorder.save(edit shelf, "A", takes(["red"])) fails Unavailable { .. }
  expect Fs.files.keys().sorted() == ["cards/A/one", "raid/one", "ssd/one"]
}
