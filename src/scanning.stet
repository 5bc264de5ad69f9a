// Looks at names and metadata on the disk. No symbolic link below a card or a root is followed.
import file_details
import io
import unix
import ./inventory { FileId, Scan, Stamp }

pub fn id_of(metadata: unix.Metadata) -> FileId {
  FileId { device: metadata.device, inode: metadata.inode }
}

pub fn stamp_of(metadata: unix.Metadata) -> Stamp {
  claim result.id == FileId { device: metadata.device, inode: metadata.inode }
  claim result.size == metadata.size
  claim result.modified == metadata.modified and result.changed == metadata.changed

  unix.Metadata { size, modified, changed, .. } = metadata
  Stamp { id: id_of(metadata), size: Size(size), modified, changed }
}

// Lists all that's below a folder. What can't be read becomes an obstacle, and the path of the
// folder itself is empty.
pub fn scan(top: Path) -> Scan {
  var found = Scan {}
  add_tree(edit found, top) catch e { found.obstacles[""] = "{e.reason}" }
  found
}

fn add_tree(edit found: Scan, top: Path) {
  folder = io.Folder.open_to_read(top)
  id = id_of(file_details.metadata_of(folder))
  found.top = id
  found.folders.add(id)
  add_folder(edit found, folder, "")
}

// `file_trees.walk` won't do, since it leaves out a folder that's listed but can't be found.
fn add_folder(edit found: Scan, folder: io.Folder, prefix: Str) {
  var not_found = List<Text>()
  for name in names_in(folder) {
    add_entry(edit found, folder, name, prefix + name) catch e {
      found.obstacles[prefix + name] = "{e.reason}"
      if e.reason is :missing { not_found.push(name) }
    }
  }

  for name in gone_from(folder, not_found) { found.obstacles.swap_remove(prefix + name) }
}

fn add_entry(edit found: Scan, folder: io.Folder, name: Str, path: Str) {
  metadata = file_details.metadata_in(folder, name) else fail folder.error(name, :missing)
  match metadata.kind {
    :file => found.files[path] = stamp_of(metadata)
    :folder => {
      found.folders.add(id_of(metadata))
      add_folder(edit found, folder.subfolder(name), "{path}/")
    }
    :link => found.obstacles[path] = "a symbolic link"
    else => found.obstacles[path] = "not a regular file"
  }
}

// Unlike `list_names`, this has no time limit, so a slow drive isn't taken for one that has failed.
fn names_in(folder: io.Folder) -> List<Text> {
  match unix.FileInfo.read_folder(folder.handle) {
    :ok(entries) => entries.sorted_by(entry => entry.name[..]).map(entry => entry.text())
    :failed(reason) => fail folder.error("", reason)
  }
}

// A damaged disk can answer "no such file" for a name that's there. So of the names that weren't
// found, only those that are no longer listed have gone.
fn gone_from(folder: io.Folder, not_found: [Text]) -> List<Text> {
  if not_found.is_empty() { return [] }
  listed = Set.of(names_in(folder))
  not_found.filter(name => not listed.has(name))
}

// Returns the stamp of the file at each of these paths, or none for one that's gone. Fails if any
// of them is something other than a regular file, or can't be found though it may be there. Those
// take a whole scan to describe.
pub fn stamps(top: Path, paths: [Text]) -> List<Stamp?> {
  folder = io.Folder.open_to_read(top)
  var found = List<Stamp?>(), not_found = Map<Text, List<Text>>()
  for path in paths {
    metadata = file_details.metadata_in(folder, path)
    found.push(metadata.map(file => stamp_of(file)))
    if metadata is some(file) {
      if file.kind is not :file { fail folder.error(path, :not_file) }
    } else if path.cut_last('/') is (parent, some(name)) {
      not_found.get_or_insert(parent, []).push(name)
    } else {
      not_found.get_or_insert("", []).push(path)
    }
  }

  for parent, names in not_found {
    gone = if parent.is_empty() {
      gone_from(folder, names)
    } else {
      gone_from(folder.subfolder(parent), names)
    }

    if gone != names { fail folder.error(parent, :missing) }
  }

  found
}
