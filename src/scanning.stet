// Looks at names and metadata on the disk. No symbolic link below a card or a root is followed.
import file_details
import io
import system { FsError }
import tasks
import unix
import ./inventory { FileId, Scan, Stamp }

// Changes that are closer together than this may give a folder the same time.
const clock_tick = 10ms

// Renaming that never lets up mustn't keep a scan from ending, and so delay a withdrawal.
const max_extra_looks = 8

pub fn id_of(metadata: unix.Metadata) -> FileId {
  FileId { device: metadata.device, inode: metadata.inode }
}

pub fn stamp_of(metadata: unix.Metadata) -> Stamp {
  claim result.id == FileId { device: metadata.device, inode: metadata.inode }
  claim result.size == metadata.size
  claim result.modified == metadata.modified and result.changed == metadata.changed

  unix.Metadata { size, modified, changed, .. } = metadata
  Stamp { id: id_of(metadata), size: Size(size), modified, changed }
}

// The two scans list all that's below a folder. What can't be read becomes an obstacle, and the
// path of the folder itself is empty.
//
// On a card, the harm is a listing that's cut short in silence, since that would hide clips.
pub fn scan_card(top: Path) -> Scan {
  var (folder, tree) = open_top(top) catch e { return unreadable(e) }
  tree.refresh(folder, :list_twice) catch e { tree.failure = e.reason }
  scan_of(tree)
}

// Under a root, the harm is a folder that's moved meanwhile and missed under both of its names,
// since its copies would lose their credit. So more looks are taken to trace it. Those are quick,
// since they list only the folders that have changed.
pub fn scan_root(top: Path) -> Scan {
  var (folder, tree) = open_top(top) catch e { return unreadable(e) }
  var may_be_incomplete = false
  {
    tree.refresh(folder, :list_once)
    for _ in 0..max_extra_looks {
      _ = tasks.sleep(clock_tick)
      tree.refresh(folder, :list_once)
      may_be_incomplete = tree.may_be_incomplete()
      if not may_be_incomplete { break }
    }
  } catch e {
    tree.failure = e.reason
  }

  Scan { ..scan_of(tree), may_be_incomplete }
}

fn open_top(top: Path) -> (io.Folder, Tree) {
  folder = io.Folder.open_to_read(top)
  tree = Tree { id: id_of(file_details.metadata_of(folder)) }
  (folder, tree)
}

fn unreadable(error: io.Error) -> Scan {
  Scan { obstacles: Map.of_pairs([("", "{error.reason}")]) }
}

fn scan_of(take tree: Tree) -> Scan {
  var found = Scan { top: tree.id }
  add_tree(edit found, "", tree)
  found
}

fn add_tree(edit found: Scan, path: Str, take tree: Tree) {
  found.folders.add(tree.id)
  if tree.failure is some(reason) { found.obstacles[path] = "{reason}" }
  for name, entry in take tree.entries {
    below = if path.is_empty() { name } else { "{path}/{name}" }
    match take entry {
      :file(stamp) => found.files[below] = stamp
      :folder(subtree) => add_tree(edit found, below, subtree)
      :obstacle(reason) => found.obstacles[below] = reason
    }
  }
}

// A folder as it was last listed, with all that's below it. It has no mark until it's been listed.
// `file_trees.walk` won't do, since it leaves out a folder that's listed but can't be found.
type Tree {
  id: FileId,
  mark: Mark? = none,
  has_lost_folder: Bool = false,      // if so, it has changed, whatever its mark says
  entries: Map<Text, Entry> = Map(),  // in order of name
  failure: FsError? = none,
  change: Change = :first_seen,
}

type Entry = file(Stamp) | folder(Tree) | obstacle(Text)

// A folder's mark changes with the names in it. FAT's times are coarse, but it counts a link for
// each subfolder.
data Mark { stamp: Stamp, links: Int }

// What happened to a folder between the last two looks at it.
type Change =
  | first_seen
  | unchanged
  | names_changed  // but no subfolder left, as when files are being copied in
  | subfolder_left
  | unexplained  // its mark changed and its names didn't, so a subfolder may have come and gone
  | replaced     // another folder has its name, which the next look at their parent sorts out
  | newly_failing
  | still_failing

// Whether a folder that was being moved may have slipped past the last look.
fn Tree.may_be_incomplete(self) -> Bool {
  match @change {
    :subfolder_left | :unexplained | :replaced | :newly_failing => true
    :still_failing => false
    :first_seen | :unchanged | :names_changed => {
      @entries.any((_, entry) => entry is :folder(tree) and tree.may_be_incomplete())
    }
  }
}

// `entries_in` takes "no such file" for the end of a listing. A second listing fails instead.
type Care = list_once | list_twice

// Takes one look at a folder and all that's below it.
fn Tree.refresh(edit self, folder: io.Folder, care: Care) fails io.Error {
  metadata = file_details.metadata_of(folder)
  mark = Mark { stamp: stamp_of(metadata), links: metadata.links }
  if @mark is not none and @id != mark.stamp.id {
    @change = :replaced
    return
  }

  if @mark == mark and not @has_lost_folder {
    @change = :unchanged
  } else {
    @refresh_entries(folder)
    (@id, @mark) = (mark.stamp.id, mark)
  }

  not_found = @refresh_subfolders(folder, care)
  @excuse_moved(gone_from(folder, not_found))
  if care is :list_twice { _ = folder.list_names() }
}

// One that can't be read is left with its failure. Returns the names of those that weren't found.
fn Tree.refresh_subfolders(edit self, folder: io.Folder, care: Care) -> List<Text> {
  var not_found = List<Text>()
  for name, edit entry in @entries {
    if edit entry is :folder(tree) {
      earlier = replace(edit tree.failure, none)
      tree.refresh(folder.subfolder(name), care) catch e {
        tree.failure = e.reason
        tree.change = if earlier == e.reason { :still_failing } else { :newly_failing }
        if e.reason is :missing { not_found.push(name) }
      }
    }
  }

  not_found
}

// These subfolders have just been moved, and aren't damaged. What has been read of them is kept,
// for the next look to place.
fn Tree.excuse_moved(edit self, names: [Text]) {
  for name in names {
    if edit @entries[name] is :folder(tree) { tree.failure = none }
    @has_lost_folder = true
  }
}

// Lists a folder that's new or has changed. Its files aren't looked up a second time, and its
// subfolders are recognized by their ids.
fn Tree.refresh_entries(edit self, folder: io.Folder) {
  listed = entries_in(folder)
  names_before = @names_found()
  var files = Map<Text, Stamp>(), unplaced = Map<FileId, Tree>()
  for name, entry in take replace(edit @entries, Map()) {
    match take entry {
      :file(stamp) => files[name] = stamp
      :folder(tree) => unplaced[tree.id] = tree
      :obstacle(_) => {}
    }
  }

  var not_found = List<Text>()
  for entry in listed {
    name = entry.text()
    if entry.kind is not :folder and files.get(name) is some(stamp) {
      @entries[name] = :file(stamp)
      continue
    }

    @entries[name] = look_up(folder, name, edit unplaced) catch e {
      if e.reason is :missing { not_found.push(name) }
      :obstacle("{e.reason}")
    }
  }

  gone = Set.of(gone_from(folder, not_found))
  if not gone.is_empty() { @entries.retain((name, _) => not gone.has(name)) }
  @has_lost_folder =
    listed.any(entry => entry.kind is :folder | :unknown and gone.has(entry.text()))
  @change = if @has_lost_folder or not unplaced.is_empty() {
    :subfolder_left
  } else if @mark is none {
    :first_seen
  } else if @names_found() != names_before {
    :names_changed
  } else {
    :unexplained
  }
}

fn Tree.names_found(self) -> List<Text> {
  @entries.filter_map((name, entry) => if entry is :obstacle(_) { none } else { name })
}

// A folder is taken out of `known` if it's there.
fn look_up(folder: io.Folder, name: Str, edit known: Map<FileId, Tree>) -> Entry {
  metadata = file_details.metadata_in(folder, name) else fail folder.error(name, :missing)
  match metadata.kind {
    :file => :file(stamp_of(metadata))
    :folder => :folder(known.swap_remove(id_of(metadata)) else Tree { id: id_of(metadata) })
    :link => :obstacle("a symbolic link")
    else => :obstacle("not a regular file")
  }
}

// Unlike `list_names`, this has no time limit, so a slow drive isn't taken for one that has failed.
fn entries_in(folder: io.Folder) -> List<unix.Entry> {
  match unix.FileInfo.read_folder(folder.handle) {
    :ok(entries) => entries.sorted_by(entry => entry.name[..])
    :failed(reason) => fail folder.error("", reason)
  }
}

// A damaged disk can answer "no such file" for a name that's there. So of the names that weren't
// found, only those that are no longer listed have gone.
fn gone_from(folder: io.Folder, not_found: [Text]) -> List<Text> {
  if not_found.is_empty() { return [] }
  listed = Set.of(entries_in(folder).map(entry => entry.text()))
  not_found.filter(name => not listed.has(name))
}

// Returns the stamp of the file at each of these paths, or none for one that's gone. Fails if any
// of them is something other than a regular file, or can't be found though it may be there. Those
// take a whole scan to describe.
pub fn stamps(top: Path, paths: [Text]) -> List<Stamp?> {
  folder = io.Folder.open_to_read(top)
  var found = List<Stamp?>(), not_found = Map<Text, List<Text>>()
  for path in paths {
    metadata = file_details.metadata_in(folder, path)
    found.push(metadata.map(file => stamp_of(file)))
    if metadata is some(file) {
      if file.kind is not :file { fail folder.error(path, :not_file) }
    } else if path.cut_last('/') is (parent, some(name)) {
      not_found.get_or_insert(parent, []).push(name)
    } else {
      not_found.get_or_insert("", []).push(path)
    }
  }

  for parent, names in not_found {
    gone = if parent.is_empty() {
      gone_from(folder, names)
    } else {
      gone_from(folder.subfolder(parent), names)
    }

    if gone != names { fail folder.error(parent, :missing) }
  }

  found
}
