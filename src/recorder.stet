// Looks after the records folder. Nothing else writes a file, or makes a folder.
import file_details
import io
import ./flushing { flush_file, flush_folder }
import ./folders { Folders }
import ./inventory { Record, Shelf, Stamp }
import ./record { Clips, RecordName }
import ./scanning

// Another watcher's save of the same name is waited for, since its record will usually serve.
const other_watcher_wait = 5s

// Why the records folder can't be used, as a sentence.
pub data Unavailable { problem: Text }

fn unavailable(verb: Str, error: io.Error) -> Unavailable {
  Unavailable { problem: "the records folder can't be {verb}: {error.reason}" }
}

// This comes before every write, since a link or a mount can change where a path leads.
fn check_place(folders: Folders, records: Path) {
  around = folders.around(records) catch e { fail unavailable("read", e) }
  if around is some(folder) {
    fail Unavailable { problem: "the records folder is within {folder}" }
  }
}

// Makes the records folder if it's missing, and checks that it can be listed. This is only for the
// start, since an empty folder in place of one that has vanished would end its records' guarding.
pub fn prepare(folders: Folders, records: Path) {
  claim before io.make_folders(_, _) { last Folders.around(_, _) returned none }

  check_place(folders, records)
  _ = io.list_names(records) catch e {
    if e.reason is not :missing { fail unavailable("read", e) }
    io.make_folders(records) catch error { fail unavailable("made", error) }
    io.list_names(records) catch error { fail unavailable("read", error) }
  }
}

pub type Recorder {
  folders: Folders,
  path: Path,
  // Whether each file's flush worked. Linux reports a failure only once, so there's no second try.
  flushes: Map<Stamp, Bool> = Map(),
  has_unflushed_names: Bool = false,
}

// Returns none if no records are kept.
pub fn Recorder.of(folders: Folders) -> Recorder? {
  Recorder { folders, path: try folders.records }
}

// Reads the records again. If the folder can't be listed, the last ones that were read stay on
// the shelf, since their footage still needs guarding.
pub fn Recorder.refresh(edit self, edit shelf: Shelf) {
  {
    shelf.records = Map.of(@list(), name => (name, @read(name)))
    @flush_names()
    shelf.problem = none
  } catch e {
    shelf.problem = e.problem
  }
}

// Leaves out the records of the cards that are skipped.
fn Recorder.list(self) -> List<RecordName> {
  check_place(@folders, @path)
  file_names = io.list_names(@path) catch e { fail unavailable("read", e) }
  file_names
    .filter_map(name => RecordName.of_file(name))
    .filter(name => not @folders.skips(name.card))
}

// Saves a record of these clips, and reads it back onto the shelf. If it fails, the shelf still has
// no record that serves.
pub fn Recorder.save(edit self, edit shelf: Shelf, card: Str, clips: Clips) {
  if shelf.problem is some(problem) { fail Unavailable { problem } }

  latest = shelf.records.keys().filter(name => name.card == card).max_by(name => name.order())
  var name = latest?.next() else RecordName.first(card)
  loop {
    is_ours = @write(name, record.format(clips))
    found = @read(name)
    @flush_names()
    shelf.records[name] = found
    if is_ours or found.serves(clips) { return }
    name = name.next()
  }
}

// Returns false if the name has been taken since the folder was listed.
fn Recorder.write(self, name: RecordName, text: Str) -> Bool {
  claim before io.save_new(_, _, _) { last Folders.around(_, _) returned none }

  check_place(@folders, @path)
  io.save_new("{@path}/{name.file_name()}", text, wait: other_watcher_wait) catch e {
    if e.reason is :exists { return false }
    fail unavailable("written", e)
  }

  true
}

// A record that someone else put there may still be only in memory, so each one is flushed.
fn Recorder.read(edit self, name: RecordName) -> Record {
  // The folder may have gone since it was listed, which mustn't pass for damage to its records.
  folder = io.Folder.open_to_read(@path) catch e { fail unavailable("read", e) }

  {
    file = folder.open(name.file_name())
    stamp = scanning.stamp_of(file_details.metadata_of(file))
    clips = record.parse(file.read_all()) else return Record {}
    if not @flushes.has(stamp) {
      (@flushes[stamp], @has_unflushed_names) = (try_flush(file), true)
    }

    Record { clips, is_flushed: @flushes[stamp] }
  } catch _ {
    Record {}
  }
}

// Returns whether it worked.
fn try_flush(file: io.File) -> Bool {
  flush_file(file) catch _ { return false }
  true
}

fn Recorder.flush_names(edit self) {
  if not @has_unflushed_names { return }
  {
    flush_folder(io.Folder.open_to_read(@path), "")
    io.sync_parent(@path)
  } catch e {
    fail unavailable("flushed", e)
  }

  @has_unflushed_names = false
}
