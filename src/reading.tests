import system { FakeDisk }
import ./samples { at }

with Fs, Disk, FileInfo, FileControl = FakeDisk.new()

fn put(path: Str, contents: [u8]) -> Located {
  Fs.files["top/{path}"] = copy contents
  version = Version { stamp: scanning.scan("top").files[path], since: at(0s) }
  Located { top: "top", path, version }
}

fn compare_all(clip: Located, backup: Located, slice: Size = 1 << 30) -> Comparison {
  var from: Size = 0
  loop {
    comparison = compare(clip, backup, from, slice)
    :same_up_to(next) = comparison else return comparison
    expect next == from + slice
    from = next
  }
}

test "files are the same only if all their bytes are" (a: List<u8>, b: List<u8>, slice: u8) {
  clip = put("a", a)
  expect compare_all(clip, put("day 1/again", a), Int(slice) + 1) == :same
  expect (compare_all(clip, put("b", b), Int(slice) + 1) is :same) == (a == b)
}

test "one wrong byte is found on either side of each boundary" {
  var bytes = List.filled(chunk_size + 9, u8(7))
  clip = put("clip", bytes)
  bytes[each(0, chunk_size - 1, chunk_size, chunk_size + 4, chunk_size + 5, chunk_size + 8)] = 8
  expect compare_all(clip, put("copy", bytes), chunk_size + 5) == :different
}

test "a file that has changed or gone since it was listed isn't compared" {
  (clip, backup) = (put("clip", "dance"), put("copy", "dance"))
  if each(true, false) { io.save("top/copy", "dance") } else { io.remove("top/copy") }
  expect compare_all(clip, backup) fails Unusable { trouble: :changed, .. }
  expect sample(backup) fails Unusable { trouble: :changed, .. }
}

test "a file that's open for writing isn't compared" {
  (clip, backup) = (put("clip", "dance"), put("copy", "dance"))
  writer = io.open_to_write("top/copy")
  expect compare_all(clip, backup) fails Unusable { trouble: :being_written, .. }
  writer.close()
  expect compare_all(clip, backup) == :same
}

test "a copy that can't be flushed isn't a match" {
  (clip, backup) = (put("clip", "dance"), put("copy", "dance"))
  Fs.failing_syncs = 1
  expect compare_all(clip, backup) fails Unusable { trouble: :unsaved(_), .. }
}

test "a read that fails is blamed on the right file" {
  (clip, backup) = (put("clip", "dance"), put("copy", "dance"))
  Disk.read_at_yielding.answer_next(:failed(:other))
  _ = compare_all(clip, backup) catch e {
    expect e.version == clip.version and e.trouble is :unreadable(_)
    return
  }

  panic("the comparison should have failed")
}

test "copies have the same sample, and files that start or end differently don't" {
  body = List.filled(100_000, u8(1))
  original = sample(put("a", concat(["x", body, "y"])))
  expect sample(put("b", concat(["x", body, "y"]))) == original
  expect sample(put("c", concat(["X", body, "y"]))) != original
  expect sample(put("d", concat(["x", body, "Y"]))) != original
  expect sample(put("e", "")) == sample(put("f", ""))
}
