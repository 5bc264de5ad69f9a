// Made-up files for the tests of the rules.
import sha256
import system { FileTime }
import ./comparison { Comparison, Pair }
import ./evidence { Evidence }
import ./hashing { Hashing }
import ./inventory { FileId, Listing, Stamp, Version }
import ./record { Fingerprint }

pub fn at(time: Duration) -> MonotonicTime { MonotonicTime.distant_past() + time }

pub fn id(inode: Int) -> FileId { FileId { device: 1, inode } }

// A file with a higher inode number is a newer one.
pub fn stamp(inode: Int, size: Size = 100) -> Stamp {
  time = FileTime.from_seconds(inode)
  Stamp { id: id(inode), size, modified: time, changed: time }
}

pub fn version(inode: Int, size: Size = 100, since: Duration = 0s) -> Version {
  Version { stamp: stamp(inode, size), since: at(since) }
}

pub fn listing(files: [(Text, Version)]) -> Listing { Listing { files: Map.of_pairs(files) } }

pub fn fingerprint(contents: [u8]) -> Fingerprint {
  Fingerprint { size: contents.size, digest: sha256.sha256(contents) }
}

pub fn not_begun(clip: Version, backup: Version) -> Comparison { Comparison(Pair { clip, backup }) }

pub fn matched(clip: Version, backup: Version) -> Comparison {
  not_begun(clip, backup).extended(clip.stamp.size)
}

pub fn hashed(file: Version, contents: [u8]) -> Hashing {
  var hashing = Hashing(file)
  hashing.add(contents)
  hashing
}

// Evidence that each of these files is the same as the clip.
pub fn matching(clip: Version, backups: [Version]) -> Evidence {
  var evidence = Evidence()
  for backup in backups { evidence.record_comparison(matched(clip, backup)) }
  evidence
}
