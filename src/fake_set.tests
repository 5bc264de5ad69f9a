// A small set on a fake disk, and the things that can go wrong there, for the watcher's tests.
import file_details
import io
import sim
import system { FakeDisk }
import tasks
import unix { FileInfo }
import ./folders { Folders }

// Card A has both of its copies, and card B lacks the one on the ssd.
pub fn disk() -> FakeDisk {
  var fake = FakeDisk.new()
  for top in ["cards", "raid", "ssd"] { fake.files["{top}/A/one"] = "red".bytes }
  for top in ["cards", "raid"] { fake.files["{top}/B/two"] = "tan".bytes }
  fake
}

pub fn on_set() -> Folders { Folders { cards: "cards", roots: ["raid", "ssd"] } }

pub fn with_records() -> Folders { Folders { ..on_set(), records: "records" } }

// The copier is canceled once the watcher has answered, perhaps in the middle of this.
pub fn put_frame(folder: Path, frame: Int) {
  {
    io.make_folders(folder, durable: false)
    io.save("{folder}/{frame}", "{frame}", durable: false)
  } catch io.Error { reason: :canceled, .. } {}
}

// A damaged card, whose folder lists a name that no lookup finds.
pub data Damaged { name: Text }

pub Damaged is FileInfo {
  fn stat(self, at: system.At, follow: Bool) -> FileInfo.stat {
    if at is :below(_, path) and path.ends_with(@name) { return :failed(:missing) }
    FileInfo.stat(at, follow)
  }

  forward stat_of,
    id_of,
    open_parent,
    read_folder,
    read_names,
    read_link_in,
    disk_space,
    get_attribute,
    read_attributes,
    check_access,
    has_writer_in,
    real_path_of,
    take_cause,
    forget_causes,
    are_new_files_private
}

pub data Move { before_call: Int, from: Text, to: Text }

// Another program moves files or folders, each just before a numbered look at a name or a folder.
pub shared type Mover {
  pub moves: List<Move>,
  pub counts_only_lookups: Bool = false,
  pub calls: Int = 0,
}

// Renames "take 0" in a folder to "take 1", and so on, before each of `count` lookups in a row.
pub fn renaming_takes(folder: Str, first_call: Int, count: Int) -> Mover {
  moves = List.filled_by(count, turn => Move {
    before_call: first_call + turn,
    from: "{folder}/take {turn}",
    to: "{folder}/take {turn + 1}",
  })

  Mover { moves, counts_only_lookups: true }
}

fn Mover.count_call(edit self, is_lookup: Bool = false) {
  if @counts_only_lookups and not is_lookup { return }
  for move in @moves {
    if move.before_call == @calls {
      move.perform() catch e { panic("{e}") }
    }
  }

  @calls += 1
}

fn Move.perform(self) {
  io.Folder.open_to_edit(".").with_parent(@from, (source, name) => {
    io.Folder.open_to_edit(".").with_parent(@to, (target, new_name) => {
      expect FileControl.rename_new_in(source.handle, name, target.handle, new_name) is :done
    })
  })
}

pub Mover is FileInfo {
  fn stat(edit self, at: system.At, follow: Bool) -> FileInfo.stat {
    @count_call(is_lookup: true)
    FileInfo.stat(at, follow)
  }

  fn stat_of(edit self, file: system.OpenFile) -> FileInfo.stat_of {
    @count_call()
    FileInfo.stat_of(file)
  }

  fn read_folder(edit self, folder: system.OpenFile) -> FileInfo.read_folder {
    @count_call()
    FileInfo.read_folder(folder)
  }

  fn has_writer_in(edit self, folder: system.OpenFile, name: [u8]) -> FileInfo.has_writer_in {
    answer = FileInfo.has_writer_in(folder, name)
    @count_call()
    answer
  }

  forward id_of,
    open_parent,
    read_names,
    read_link_in,
    disk_space,
    get_attribute,
    read_attributes,
    check_access,
    real_path_of,
    take_cause,
    forget_causes,
    are_new_files_private
}

// A disk on which each read of some files fails after 8 s, until the time given for that file.
// Each write fails after 6 s too, if `fails_writes` is set.
pub data BadSectors { mended_at: Map<Int, MonotonicTime>, fails_writes: Bool = false }

pub fn bad_sectors(files: [(Text, Duration)]) -> BadSectors {
  BadSectors {
    mended_at: Map.of(files, ((path, time)) => {
      found = file_details.metadata_in(io.Folder.open_to_read("."), path) else panic("it's there")
      (found.inode, Clock.monotonic() + time)
    }),
  }
}

pub BadSectors is Disk {
  fn read_at_yielding(
    self,
    file: system.OpenFile,
    at: Int,
    edit into: [u8],
  ) -> Disk.read_at_yielding {
    :ok(metadata) = FileInfo.stat_of(file) else panic("it's open")
    if @mended_at.get(metadata.inode) is some(time) and Clock.monotonic() < time {
      _ = tasks.sleep(8s)
      return :failed(:other)
    }

    Disk.read_at_yielding(file, at, edit into)
  }

  fn write_at(self, file: system.OpenFile, at: Int, data: [u8]) -> Disk.write_at {
    if not @fails_writes { return Disk.write_at(file, at, data) }
    Sim.delay(6000)
    :failed(:other)
  }

  forward open,
    open_like,
    open_to_change,
    open_above,
    save_target,
    draft,
    draft_in_turn,
    draft_like,
    create_to_replace,
    publish,
    copy_range,
    read_at,
    sync,
    sync_yielding,
    resize,
    reserve,
    truncate_and_reopen,
    size,
    stat_file,
    lock,
    is_locked,
    sync_parent,
    unlink,
    keep_open,
    free_space,
    close,
    real_path
}
