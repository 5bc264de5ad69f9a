import system { FakeDisk }
import tasks
import ./comparison { Outcome }
import ./made_up { at, fingerprint, not_begun }
import ./record { Fingerprint }

with Fs, Disk, FileInfo, FileControl = FakeDisk.new()

fn put(path: Str, contents: [u8]) -> Located {
  Fs.files["top/{path}"] = copy contents
  located(path)
}

fn located(path: Str) -> Located {
  version = Version { stamp: scanning.scan_card("top").files[path], since: at(0s) }
  Located { top: "top", path, version }
}

fn compare_all(clip: Located, backup: Located, slice: Size = 1 << 30) -> Outcome {
  var so_far = not_begun(clip.version, backup.version)
  loop {
    next = compare(clip, backup, so_far, slice)
    if next.outcome is not :undecided { return next.outcome }
    expect next.same_up_to == so_far.same_up_to + slice
    so_far = next
  }
}

test "files are the same only if all their bytes are" (a: List<u8>, b: List<u8>, slice: u8) {
  clip = put("a", a)
  expect compare_all(clip, put("day 1/again", a), Int(slice) + 1) == :same
  expect (compare_all(clip, put("b", b), Int(slice) + 1) is :same) == (a == b)
}

test "one wrong byte is found on either side of each boundary" {
  var bytes = List.filled(chunk_size + 9, u8(7))
  clip = put("clip", bytes)
  bytes[each(0, chunk_size - 1, chunk_size, chunk_size + 4, chunk_size + 5, chunk_size + 8)] = 8
  expect compare_all(clip, put("copy", bytes), chunk_size + 5) == :different
}

test "a file that has changed or gone since it was listed isn't compared" {
  (clip, backup) = (put("clip", "dance"), put("copy", "dance"))
  if each(true, false) { io.save("top/copy", "dance") } else { io.remove("top/copy") }
  expect compare_all(clip, backup) fails Unusable { trouble: :changed, .. }
  expect sample(backup) fails Unusable { trouble: :changed, .. }
}

test "a file that's open for writing isn't compared" {
  (clip, backup) = (put("clip", "dance"), put("copy", "dance"))
  writer = io.open_to_write("top/copy")
  expect compare_all(clip, backup) fails Unusable { trouble: :being_written, .. }
  writer.close()
  expect compare_all(clip, backup) == :same
}

table Meddling | trouble: Trouble {
  rewrite      | :changed
  truncate     | :changed
  hold_open    | :being_written
}

// A disk on which another program gets at one file just after a given number of reads.
type MeddledDisk { path: Text, meddling: Meddling, reads_left: Int, writer: io.File? = none }

MeddledDisk is Disk {
  fn read_at_yielding(
    edit self,
    file: system.OpenFile,
    at: Int,
    edit into: [u8],
  ) -> Disk.read_at_yielding {
    read = Disk.read_at(file, at, edit into)
    @reads_left -= 1
    if @reads_left == 0 {
      @meddle() catch e { panic("{e}") }
    }

    match read {
      :ok(count) => :ok(count)
      :failed(reason) => :failed(reason)
    }
  }

  forward open,
    open_like,
    open_to_change,
    open_above,
    save_target,
    draft,
    draft_in_turn,
    draft_like,
    create_to_replace,
    publish,
    copy_range,
    read_at,
    write_at,
    sync,
    sync_yielding,
    resize,
    reserve,
    truncate_and_reopen,
    size,
    stat_file,
    lock,
    is_locked,
    sync_parent,
    unlink,
    keep_open,
    free_space,
    close,
    real_path
}

fn MeddledDisk.meddle(edit self) fails io.Error {
  _ = tasks.sleep(1s)  // A write within the same tick of the clock would leave the stamp as it was.
  writer = io.open_to_write("top/{@path}", durable: false)
  match @meddling {
    :rewrite => writer.write_at(0, "D")
    :truncate => writer.resize(2)
    :hold_open => @writer = writer
  }
}

test "a slice doesn't count if either file is touched while it's read" {
  (clip, backup) = (put("clip", "dance"), put("copy", "dance"))
  (touched, meddling) = (if each(true, false) { clip } else { backup }, each(Meddling.all))
  with Disk = MeddledDisk { path: touched.path, meddling, reads_left: each(1, 2) } {
    _ = compare(clip, backup, not_begun(clip.version, backup.version), each(3, 5)) catch e {
      expect e == Unusable { version: touched.version, trouble: meddling.trouble }
      return
    }
  }

  panic("the comparison should have failed")
}

test "a sample doesn't count if the file is touched while it's read" {
  (clip, meddling) = (put("clip", "dance"), each(Meddling.all))
  with Disk = MeddledDisk { path: "clip", meddling, reads_left: each(1, 3) } {
    expect sample(clip) fails Unusable { trouble, .. } and trouble == meddling.trouble
  }
}

test "a copy that has matched survives a power cut, along with its folders" {
  clip = put("clip", "dance")
  io.make_folders("top/day/A", durable: false)
  io.save("top/day/A/copy", "dance", durable: false)
  expect compare_all(clip, located("day/A/copy")) == :same
  Disk.restart(each(0..9))
  expect io.read_text("top/day/A/copy") == "dance"
}

test "a copy that can't be flushed isn't a match" {
  (clip, backup) = (put("clip", "dance"), put("copy", "dance"))
  Fs.failing_syncs = 1
  expect compare_all(clip, backup) fails Unusable { trouble: :unsaved(_), .. }
}

test "a read that fails is blamed on the right file" {
  (clip, backup) = (put("clip", "dance"), put("copy", "dance"))
  Disk.read_at_yielding.answer_next(:failed(:other))
  _ = compare_all(clip, backup) catch e {
    expect e.version == clip.version and e.trouble is :unreadable(_)
    return
  }

  panic("the comparison should have failed")
}

test "copies have the same sample, and files that start or end differently don't" {
  body = List.filled(100_000, u8(1))
  original = sample(put("a", concat(["x", body, "y"])))
  expect sample(put("b", concat(["x", body, "y"]))) == original
  expect sample(put("c", concat(["X", body, "y"]))) != original
  expect sample(put("d", concat(["x", body, "Y"]))) != original
  expect sample(put("e", "")) == sample(put("f", ""))
}

fn hash_all(backup: Located, slice: Size = 1 << 30) -> Fingerprint {
  var so_far = Hashing(backup.version)
  loop {
    next = hash(backup, so_far, slice)
    if next.fingerprint() is some(print) { return print }
    expect next.hashed_up_to() == so_far.hashed_up_to() + slice
    so_far = next
  }
}

test "a file's fingerprint doesn't depend on its slices" (contents: List<u8>, slice: u8) {
  expect hash_all(put("copy", contents), Int(slice) + 1) == fingerprint(contents)
}

test "hashing and comparing both take in every chunk" {
  bytes = List.filled_by(2 * chunk_size + 9, at => u8(at % 251))
  (clip, backup) = (put("clip", bytes), put("copy", bytes))
  expect hash_all(backup, chunk_size + 5) == fingerprint(bytes)
  compared =
    compare(clip, backup, not_begun(clip.version, backup.version), 1 << 30, is_hashed: true)
  expect compared.hashing?.fingerprint() == fingerprint(bytes)
}

test "a hash doesn't count if the file is touched while it's read" {
  (backup, meddling) = (put("copy", "dance"), each(Meddling.all))
  with Disk = MeddledDisk { path: "copy", meddling, reads_left: each(1, 2) } {
    expect hash_all(backup, 3) fails Unusable { trouble, .. } and trouble == meddling.trouble
  }
}

test "a file that can't be flushed gets no fingerprint, even if it's empty" {
  backup = put("copy", each("", "dance"))
  Fs.failing_syncs = 1
  expect hash_all(backup) fails Unusable { trouble: :unsaved(_), .. }
}
