// Looks at names and metadata on the disk. No symbolic link below a card or a root is followed.
import file_details
import io
import system { FsError }
import tasks
import unix
import ./inventory { FileId, Scan, Stamp }

// Changes that are closer together than this may give a folder the same time.
const clock_tick = 10ms

// Renaming that never lets up mustn't keep a scan from ending, and so delay a withdrawal.
const max_extra_looks = 8

pub fn id_of(metadata: unix.Metadata) -> FileId {
  FileId { device: metadata.device, inode: metadata.inode }
}

pub fn stamp_of(metadata: unix.Metadata) -> Stamp {
  claim result.id == FileId { device: metadata.device, inode: metadata.inode }
  claim result.size == metadata.size
  claim result.modified == metadata.modified and result.changed == metadata.changed

  unix.Metadata { size, modified, changed, .. } = metadata
  Stamp { id: id_of(metadata), size: Size(size), modified, changed }
}

// A folder's mark changes with the names in it. FAT's times are coarse, but it counts a link for
// each subfolder.
data Mark { stamp: Stamp, links: Int }

// A folder as it was last listed, with all that's below it. It has no mark until it's been listed.
type Tree {
  id: FileId,
  mark: Mark? = none,
  has_lost_folder: Bool = false,      // if so, it has changed, whatever its mark says
  entries: Map<Text, Entry> = Map(),  // in order of name
  failure: FsError? = none,
}

type Entry = file(Stamp) | folder(Tree) | obstacle(Text)

// Lists all that's below a folder. What can't be read becomes an obstacle, and the path of the
// folder itself is empty.
//
// A folder that's moved meanwhile can be missed under both of its names. Under a root that would
// cost its copies their credit, so more looks are taken to trace it. Those are quick, since they
// list only the folders that have changed.
pub fn scan(top: Path, is_root: Bool = false) -> Scan {
  var found = Scan {}
  add_top(edit found, top, is_root) catch e { found.obstacles[""] = "{e.reason}" }
  found
}

fn add_top(edit found: Scan, top: Path, is_root: Bool) {
  folder = io.Folder.open_to_read(top)
  var tree = Tree { id: id_of(file_details.metadata_of(folder)) }
  {
    _ = tree.look(folder, is_root)
    extra_looks = if is_root { max_extra_looks } else { 0 }
    for _ in 0..extra_looks {
      _ = tasks.sleep(clock_tick)
      found.may_be_changing = not tree.look(folder, is_root)
      if not found.may_be_changing { break }
    }
  } catch e {
    tree.failure = e.reason
  }

  found.top = tree.id
  add_tree(edit found, "", tree)
}

fn add_tree(edit found: Scan, path: Str, take tree: Tree) {
  found.folders.add(tree.id)
  if tree.failure is some(reason) { found.obstacles[path] = "{reason}" }
  for name, entry in take tree.entries {
    below = if path.is_empty() { name } else { "{path}/{name}" }
    match take entry {
      :file(stamp) => found.files[below] = stamp
      :folder(subtree) => add_tree(edit found, below, subtree)
      :obstacle(reason) => found.obstacles[below] = reason
    }
  }
}

// Brings the tree up to date, and returns false if a folder may have slipped past since the last
// look. `file_trees.walk` won't do, since it leaves out a folder that's listed but can't be found.
fn Tree.look(edit self, folder: io.Folder, is_root: Bool) -> Bool fails io.Error {
  metadata = file_details.metadata_of(folder)
  mark = Mark { stamp: stamp_of(metadata), links: metadata.links }

  // Another folder has taken this one's name, which the next look at their parent will sort out.
  if @mark is not none and @id != mark.stamp.id { return false }

  var is_steady = (@mark == mark and not @has_lost_folder) or @list(folder)
  (@id, @mark) = (mark.stamp.id, mark)

  var not_found = List<Text>()
  for name, edit entry in @entries {
    if edit entry is :folder(tree) {
      earlier = replace(edit tree.failure, none)
      is_steady_below = tree.look(folder.subfolder(name), is_root) catch e {
        tree.failure = e.reason
        if e.reason is :missing { not_found.push(name) }
        earlier == e.reason
      }

      is_steady = is_steady and is_steady_below
    }
  }

  // What has been read of a folder that has just been renamed is kept, for the next look to place.
  for name in gone_from(folder, not_found) {
    if edit @entries[name] is :folder(tree) { tree.failure = none }
    @has_lost_folder = true
  }

  // `read_folder` takes "no such file" for the end of a listing, which would hide a card's clips.
  // This fails instead.
  if not is_root { _ = folder.list_names() }

  is_steady
}

// Lists a folder that's new or has changed. Its files aren't looked up a second time, and its
// subfolders are recognized by their ids. Returns false if a subfolder has left, or if nothing
// explains the change, since one may have come and gone. So copying doesn't make it return false.
fn Tree.list(edit self, folder: io.Folder) -> Bool {
  listed = entries_in(folder)
  names_before = @names_found()
  var files = Map<Text, Stamp>(), trees = Map<FileId, Tree>()
  for name, entry in take replace(edit @entries, Map()) {
    match take entry {
      :file(stamp) => files[name] = stamp
      :folder(tree) => trees[tree.id] = tree
      :obstacle(_) => {}
    }
  }

  var not_found = List<Text>()
  for entry in listed {
    name = entry.text()
    if entry.kind is not :folder and files.get(name) is some(stamp) {
      @entries[name] = :file(stamp)
      continue
    }

    @entries[name] = look_up(folder, name, edit trees) catch e {
      if e.reason is :missing { not_found.push(name) }
      :obstacle("{e.reason}")
    }
  }

  gone = Set.of(gone_from(folder, not_found))
  @entries.retain((name, _) => not gone.has(name))
  @has_lost_folder =
    listed.any(entry => entry.kind is :folder | :unknown and gone.has(entry.text()))
  trees.is_empty() and not @has_lost_folder and (@mark is none or @names_found() != names_before)
}

fn Tree.names_found(self) -> List<Text> {
  @entries.filter_map((name, entry) => if entry is :obstacle(_) { none } else { name })
}

// A folder is taken out of `known` if it's there.
fn look_up(folder: io.Folder, name: Str, edit known: Map<FileId, Tree>) -> Entry {
  metadata = file_details.metadata_in(folder, name) else fail folder.error(name, :missing)
  match metadata.kind {
    :file => :file(stamp_of(metadata))
    :folder => :folder(known.swap_remove(id_of(metadata)) else Tree { id: id_of(metadata) })
    :link => :obstacle("a symbolic link")
    else => :obstacle("not a regular file")
  }
}

// Unlike `list_names`, this has no time limit, so a slow drive isn't taken for one that has failed.
fn entries_in(folder: io.Folder) -> List<unix.Entry> {
  match unix.FileInfo.read_folder(folder.handle) {
    :ok(entries) => entries.sorted_by(entry => entry.name[..])
    :failed(reason) => fail folder.error("", reason)
  }
}

// A damaged disk can answer "no such file" for a name that's there. So of the names that weren't
// found, only those that are no longer listed have gone.
fn gone_from(folder: io.Folder, not_found: [Text]) -> List<Text> {
  if not_found.is_empty() { return [] }
  listed = Set.of(entries_in(folder).map(entry => entry.text()))
  not_found.filter(name => not listed.has(name))
}

// Returns the stamp of the file at each of these paths, or none for one that's gone. Fails if any
// of them is something other than a regular file, or can't be found though it may be there. Those
// take a whole scan to describe.
pub fn stamps(top: Path, paths: [Text]) -> List<Stamp?> {
  folder = io.Folder.open_to_read(top)
  var found = List<Stamp?>(), not_found = Map<Text, List<Text>>()
  for path in paths {
    metadata = file_details.metadata_in(folder, path)
    found.push(metadata.map(file => stamp_of(file)))
    if metadata is some(file) {
      if file.kind is not :file { fail folder.error(path, :not_file) }
    } else if path.cut_last('/') is (parent, some(name)) {
      not_found.get_or_insert(parent, []).push(name)
    } else {
      not_found.get_or_insert("", []).push(path)
    }
  }

  for parent, names in not_found {
    gone = if parent.is_empty() {
      gone_from(folder, names)
    } else {
      gone_from(folder.subfolder(parent), names)
    }

    if gone != names { fail folder.error(parent, :missing) }
  }

  found
}
