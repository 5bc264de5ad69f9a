import system { FakeDisk }

fn disk_with(paths: [Str]) -> FakeDisk {
  var disk = FakeDisk.new()
  for path in paths { disk.files[path] = path.bytes }
  disk
}

with Fs, Disk, FileInfo, FileControl = disk_with(["card/.index", "card/DCIM/a", "elsewhere/b"])

test "a scan finds every file, however deep or hidden" {
  found = scan("card")
  expect found.files.keys() == [".index", "DCIM/a"] and found.files["DCIM/a"].size == 11
  expect found.folders.size == 2 and found.obstacles.is_empty()
}

test "a symbolic link is neither a file nor a way to one" {
  file_details.make_symlink("../elsewhere/b", "card/file link")
  file_details.make_symlink("../elsewhere", "card/folder link")
  found = scan("card")
  expect found.files.keys() == [".index", "DCIM/a"]
  expect found.obstacles.keys() == ["file link", "folder link"]
  expect stamps("card", [each("file link", "folder link/b")]) fails io.Error { .. }
}

test "hard links have one id" {
  file_details.make_hard_link("card/DCIM/a", "card/again")
  files = scan("card").files
  expect files["again"].id == files["DCIM/a"].id and files["again"].id != files[".index"].id
}

test "what can't be read is an obstacle" {
  file_details.chmod("card/DCIM", 0)
  expect scan("card").obstacles.keys() == ["DCIM"]
  expect scan("unplugged").obstacles == Map.of_pairs([("", "no such file or folder")])
}

test "single files get the stamps that a scan gives them" {
  expect stamps("card", ["DCIM/a", "gone"]) == [scan("card").files.get("DCIM/a"), none]
}

test "a pipe is an obstacle, and not a file" {
  file_details.make_pipe("card/pipe", 0x1a4)
  expect scan("card").obstacles == Map.of_pairs([("pipe", "not a regular file")])
  expect stamps("card", ["pipe"]) fails io.Error { .. }
}

test "whichever call fails, a scan that misses a file has an obstacle" {
  Fs.failing_calls = [each(0..20)]
  found = scan("card")
  expect found.files.size == 2 or not found.obstacles.is_empty()
}
