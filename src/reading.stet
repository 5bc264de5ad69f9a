// Reads the contents of files, to sample or hash one, or compare two. No file stays open between
// calls, so a card that isn't being checked can be unmounted.
import file_details
import io
import xxh
import ./comparison { Comparison, Pair }
import ./evidence { Trouble }
import ./flushing { flush_file, flush_folder }
import ./hashing { Hashing }
import ./inventory { Version }
import ./scanning

const chunk_size = 1 << 20
const sample_size = 16 << 10

// Where a version of a file should be.
pub data Located { top: Path, path: Text, version: Version }

pub data Unusable { version: Version, trouble: Trouble }

type Opened { located: Located, folder: io.Folder, file: io.File }

fn Located.unreadable(self, error: io.Error) -> Unusable {
  has_moved = error.reason is :missing | :link | :not_folder | :is_folder | :not_file
  trouble: Trouble = if has_moved { :changed } else { :unreadable("{error.reason}") }
  Unusable { version: @version, trouble }
}

fn Located.open(self) -> Opened {
  folder = io.Folder.open_to_read(@top) catch e { fail @unreadable(e) }
  file = folder.open(@path) catch e { fail @unreadable(e) }
  opened = Opened { located: self, folder, file }
  opened.confirm()
  opened
}

// Fails unless the open file is still the expected version, and nobody is writing it. A stamp alone
// misses a copier that has paused, and one that writes through a memory mapping.
fn Opened.confirm(self) {
  claim if succeeds {
    (last file_details.metadata_of<io.File>(file) returned found
        and file.name == @file.name
        and scanning.stamp_of(found) == @located.version.stamp)
      and last io.Folder.is_open_for_writing(_, asked) returned answer
      and asked == @located.path
      and answer != true
  }

  Located { path, version, .. } = @located
  metadata = file_details.metadata_of(@file) catch e { fail @located.unreadable(e) }
  if scanning.stamp_of(metadata) != version.stamp { fail Unusable { version, trouble: :changed } }

  // Linux won't say for another user's file, or one on a network share.
  has_writer = @folder.is_open_for_writing(path) catch e { fail @located.unreadable(e) }
  if has_writer == true { fail Unusable { version, trouble: :being_written } }
}

// Returns false if the file ends first.
fn Opened.fill(self, at: Int, edit buffer: [u8]) -> Bool {
  count = @file.read_at(at, edit buffer) catch e { fail @located.unreadable(e) }
  count == buffer.size
}

// A copy that's only in memory would be lost if its drive were pulled out after the wipe.
fn Opened.flush(self) {
  claim if succeeds {
    (any io.File.sync(file) returned _ { file.name == @file.name })
      or any io.File.sync(file) failed io.Error { reason: :invalid | :unsupported, .. } {
        file.name == @file.name
      }
  }

  {
    flush_file(@file)
    var above = @located.path[..]
    while not above.is_empty() {
      above = above[..above.find_last('/') else 0]
      flush_folder(@folder, above)
    }
  } catch e {
    fail Unusable { version: @located.version, trouble: :unsaved("{e.reason}") }
  }
}

fn have_same_bytes(
  clip: Opened,
  backup: Opened,
  from: Size,
  to: Size,
  edit hashing: Hashing?,
) -> Bool {
  require from <= to
  claim never uses files except [files.read]
  claim every original: List<u8>, copied: List<u8> {
    if succeeds
        and result
        and from < to
        and io.holds(clip.file.name, original)
        and io.holds(backup.file.name, copied) {
      to <= original.size and to <= copied.size and original[from..to] == copied[from..to]
    }
  }

  var ours = List.filled(min(chunk_size, to - from), u8(0)), theirs = copy ours, at = from
  while at < to {
    invariant from <= at <= to and theirs.size == ours.size

    // All that has been read so far is the same in both files.
    invariant every original: List<u8>, copied: List<u8> {
      if from < at and io.holds(clip.file.name, original) and io.holds(backup.file.name, copied) {
        at <= original.size and at <= copied.size and original[from..at] == copied[from..at]
      }
    }

    size = min(ours.size, to - at)
    if not clip.fill(at, edit ours[..size]) or not backup.fill(at, edit theirs[..size]) {
      return false
    }

    if ours[..size] != theirs[..size] { return false }
    prove every contents: List<u8> {
      if io.holds(clip.file.name, contents) { contents[at..at + size] == ours[..size] }
    }

    if edit hashing is some(hash) { hash.add(theirs[..size]) }
    at += size
  }

  true
}

spec fn was_confirmed(version: Version) -> Bool {
  any Opened.confirm(opened) returned _ { opened.located.version == version }
}

// Compares up to `max_bytes` more of two files.
pub fn compare(
  clip: Located,
  backup: Located,
  so_far: Comparison,
  max_bytes: Size,
  is_hashed: Bool = false,
) -> Comparison {
  require so_far.pair == Pair { clip: clip.version, backup: backup.version }
  claim if succeeds { result.pair == so_far.pair }

  // A slice is added only if just those bytes of just these files were read and found the same.
  claim before Comparison.extended(known, to, _) {
    any have_same_bytes(one, other, start, end, _) returned true {
      known.pair == Pair { clip: one.located.version, backup: other.located.version }
        and start == known.same_up_to
        and end == to
    }
  }

  claim if succeeds and result.outcome is not :different {
    any have_same_bytes(one, other, start, end, _) returned true {
      one.located.version == clip.version
        and other.located.version == backup.version
        and start == so_far.same_up_to
        and end
          == if result.outcome is :same { backup.version.stamp.size } else { result.same_up_to }
    }
  }

  // Both files are checked before a slice is read, and again afterward.
  claim before have_same_bytes(_, _, _, _, _) {
    was_confirmed(clip.version) and was_confirmed(backup.version)
  }

  claim if succeeds {
    after have_same_bytes(_, _, _, _, _) returned _ {
      was_confirmed(clip.version) and was_confirmed(backup.version)
    }
  }

  claim if succeeds and result.outcome is :same {
    any Opened.flush(flushed) returned _ { flushed.located.version == backup.version }
  }

  (from, size) = (so_far.same_up_to, clip.version.stamp.size)
  if backup.version.stamp.size != size { return so_far.refuted() }
  (original, copied) = (clip.open(), backup.open())
  to = min(from + max_bytes, size)
  var hashing: Hashing? = none
  if is_hashed { hashing = so_far.hashing?.value else Hashing(backup.version) }
  are_same = have_same_bytes(original, copied, from, to, edit hashing)
  if are_same and to == size { copied.flush() }

  original.confirm()
  copied.confirm()
  if are_same { so_far.extended(to, hashing) } else { so_far.refuted() }
}

// Hashes up to `max_bytes` more of a file that may be a recorded clip's copy.
pub fn hash(backup: Located, so_far: Hashing, max_bytes: Size) -> Hashing {
  require so_far.version == backup.version
  claim if succeeds { result.version == backup.version }

  // As in a comparison, the file is checked before and after, and flushed before it can count.
  claim before hash_slice(_, _, _) { was_confirmed(backup.version) }
  claim if succeeds {
    after hash_slice(_, _, _) returned _ { was_confirmed(backup.version) }
  }

  claim if succeeds and result.fingerprint() is not none {
    any Opened.flush(flushed) returned _ { flushed.located.version == backup.version }
  }

  opened = backup.open()
  var hashing = so_far
  hash_slice(
    opened,
    min(so_far.hashed_up_to() + max_bytes, backup.version.stamp.size),
    edit hashing,
  )
  if hashing.fingerprint() is not none { opened.flush() }
  opened.confirm()
  hashing
}

fn hash_slice(opened: Opened, to: Size, edit hashing: Hashing) {
  var buffer = List.filled(min(chunk_size, to - hashing.hashed_up_to()), u8(0))
  while hashing.hashed_up_to() < to {
    at = hashing.hashed_up_to()
    size = min(buffer.size, to - at)
    if not opened.fill(at, edit buffer[..size]) {
      fail Unusable { version: opened.located.version, trouble: :changed }
    }

    hashing.add(buffer[..size])
  }
}

// Hashes a file's start, middle and end. Files with different samples can't be copies of each
// other. Equal samples prove nothing.
pub fn sample(located: Located) -> u64 {
  opened = located.open()
  size = located.version.stamp.size
  part = min(sample_size, size)
  var bytes = List.filled(3 * part, u8(0))
  for index, at in [0, (size - part) / 2, size - part] {
    if not opened.fill(at, edit bytes[index * part..(index + 1) * part]) {
      fail Unusable { version: located.version, trouble: :changed }
    }
  }

  opened.confirm()
  xxh.xxh64(bytes)
}
