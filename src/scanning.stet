// Looks at names and metadata on the disk. No symbolic link below a card or a root is followed.
import file_details
import file_trees
import io
import system
import unix
import ./inventory { FileId, Scan, Stamp }

pub fn id_of(metadata: unix.Metadata) -> FileId {
  FileId { device: metadata.device, inode: metadata.inode }
}

pub fn stamp_of(metadata: unix.Metadata) -> Stamp {
  claim result.id == FileId { device: metadata.device, inode: metadata.inode }
  claim result.size == metadata.size
  claim result.modified == metadata.modified and result.changed == metadata.changed

  unix.Metadata { size, modified, changed, .. } = metadata
  Stamp { id: id_of(metadata), size: Size(size), modified, changed }
}

// Lists all that's below a folder. What can't be read becomes an obstacle, and the path of the
// folder itself is empty.
pub fn scan(top: Path) -> Scan {
  var found = Scan {}
  add_tree(edit found, top) catch e { found.obstacles[""] = "{e.reason}" }
  found
}

fn add_tree(edit found: Scan, top: Path) {
  folder = io.Folder.open_to_read(top)
  id = id_of(file_details.metadata_of(folder))
  found.top = id
  found.folders.add(id)
  file_trees.walk_in(folder, entry => {
    path = system.decode_file_name(entry.relative_path)
    if entry.event is :failed(reason) {
      found.obstacles[path] = "{reason}"
    } else if entry.event is not :leaving(..) {
      add_entry(edit found, path, entry) catch e { found.obstacles[path] = "{e.reason}" }
    }

    :enter
  })
}

fn add_entry(edit found: Scan, path: Str, entry: file_trees.WalkEntry) {
  metadata = file_trees.metadata_of(entry) else return
  match metadata.kind {
    :file => found.files[path] = stamp_of(metadata)
    :folder => found.folders.add(id_of(metadata))
    :link => found.obstacles[path] = "a symbolic link"
    else => found.obstacles[path] = "not a regular file"
  }
}

// Returns the stamp of the file at each of these paths, or none for one that's gone. Fails if any
// of them is something other than a regular file, which takes a whole scan to describe.
pub fn stamps(top: Path, paths: [Text]) -> List<Stamp?> {
  folder = io.Folder.open_to_read(top)
  paths.map(path => {
    metadata = try file_details.metadata_in(folder, path)
    if metadata.kind is not :file { fail folder.error(path, :not_file) }
    some(stamp_of(metadata))
  })
}
