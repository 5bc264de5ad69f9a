import system { FakeDisk }
import unix { FileInfo }

fn disk_with(paths: [Str]) -> FakeDisk {
  var disk = FakeDisk.new()
  for path in paths { disk.files[path] = path.bytes }
  disk
}

with Fs, Disk, FileInfo, FileControl = disk_with(["card/.index", "card/DCIM/a", "elsewhere/b"])

test "a scan finds every file, however deep or hidden" {
  found = scan_card("card")
  expect found.files.keys() == [".index", "DCIM/a"] and found.files["DCIM/a"].size == 11
  expect found.folders.size == 2 and found.obstacles.is_empty()
}

test "a symbolic link is neither a file nor a way to one" {
  file_details.make_symlink("../elsewhere/b", "card/file link")
  file_details.make_symlink("../elsewhere", "card/folder link")
  found = scan_card("card")
  expect found.files.keys() == [".index", "DCIM/a"]
  expect found.obstacles.keys() == ["file link", "folder link"]
  expect stamps("card", [each("file link", "folder link/b")]) fails io.Error { .. }
}

test "hard links have one id" {
  file_details.make_hard_link("card/DCIM/a", "card/again")
  files = scan_card("card").files
  expect files["again"].id == files["DCIM/a"].id and files["again"].id != files[".index"].id
}

test "what can't be read is an obstacle" {
  file_details.chmod("card/DCIM", 0)
  expect scan_card("card").obstacles.keys() == ["DCIM"]
  expect scan_card("unplugged").obstacles == Map.of_pairs([("", "no such file or folder")])
}

test "single files get the stamps that a scan gives them" {
  expect stamps("card", ["DCIM/a", "gone"]) == [scan_card("card").files.get("DCIM/a"), none]
}

test "a pipe is an obstacle, and not a file" {
  file_details.make_pipe("card/pipe", 0x1a4)
  expect scan_card("card").obstacles == Map.of_pairs([("pipe", "not a regular file")])
  expect stamps("card", ["pipe"]) fails io.Error { .. }
}

test "whichever call fails, a scan that misses a file has an obstacle" {
  Fs.failing_calls = [each(0..20)]
  found = scan_card("card")
  expect found.files.size == 2 or not found.obstacles.is_empty()
}

// A disk on which some calls fail, with any reason at all. They're numbered in the order made.
type Failing { first: Int, count: Int, reason: system.FsError }

fn Failing.is_hit(self, call: Int) -> Bool { 0 <= call - @first < @count }

Failing is FileInfo {
  fn stat(self, at: system.At, follow: Bool) -> FileInfo.stat {
    answer = FileInfo.stat(at, follow)
    if @is_hit(FileInfo.stat.calls.size - 1) { :failed(@reason) } else { answer }
  }

  fn read_folder(self, folder: system.OpenFile) -> FileInfo.read_folder {
    answer = FileInfo.read_folder(folder)
    if @is_hit(FileInfo.read_folder.calls.size - 1) { :failed(@reason) } else { answer }
  }

  forward stat_of,
    id_of,
    open_parent,
    read_names,
    read_link_in,
    disk_space,
    get_attribute,
    read_attributes,
    check_access,
    has_writer_in,
    real_path_of,
    take_cause,
    forget_causes,
    are_new_files_private
}

type Name = a | b
type ClipPath = List<Name> where it.size <= 3
type ClipPaths = List<ClipPath> where it.size <= 4
type CallNumber = Int where 0 <= it < 12

// Puts a clip in each of these folders of a new card, and returns the clips' paths.
fn put_clips(folders: ClipPaths) -> List<Text> {
  io.make_folders("new")
  paths = folders.map(names => (names.map(name => copy name.name) + ["clip"]).join("/"))
  for path in paths { Fs.files["new/{path}"] = path.bytes }
  paths
}

test "whatever the disk answers, each file that's there is found, or is behind an obstacle" (
  folders: ClipPaths,
  first: CallNumber,
) {
  paths = put_clips(folders)
  reason = each(system.FsError.missing, :not_folder, :denied, :other)
  with FileInfo = Failing { first, count: each(1, 1000), reason } {
    found = scan_card("new")
    for path in paths {
      expect found.files.has(path) or found.obstacles.any((above, _) => {
        above.is_empty() or "{path}/".starts_with("{above}/")
      })
    }
  }
}

test "whatever the disk answers, a file that's there is never said to have gone" (
  folders: ClipPaths,
  first: CallNumber,
) {
  paths = put_clips(folders)
  reason = each(system.FsError.missing, :not_folder, :denied, :other)
  with FileInfo = Failing { first, count: each(1, 1000), reason } {
    found = stamps("new", paths) catch _ { return }
    expect found.all(stamp => stamp is not none)
  }
}
