// Made-up files for the tests of the rules.
import system { FileTime }
import ./inventory { FileId, Stamp, Version }

pub fn at(time: Duration) -> MonotonicTime { MonotonicTime.distant_past() + time }

pub fn id(inode: Int) -> FileId { FileId { device: 1, inode } }

// A file with a higher inode number is a newer one.
pub fn stamp(inode: Int, size: Size = 100) -> Stamp {
  time = FileTime.from_seconds(inode)
  Stamp { id: id(inode), size, modified: time, changed: time }
}

pub fn version(inode: Int, size: Size = 100, since: Duration = 0s) -> Version {
  Version { stamp: stamp(inode, size), since: at(since) }
}
