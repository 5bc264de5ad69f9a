import file_details
import io
import system { Disks, FakeDisk }
import unix { FakeWatch, Watch }
import ./inventory { Version }

fn disk() -> FakeDisk {
  var fake = FakeDisk.new()
  for path in ["cards/A/clip", "raid/day/clip", "ssd/other"] { fake.files[path] = path.bytes }
  fake
}

with Fs, Disk, Disks, FileInfo, FileControl = disk(), Watch = FakeWatch.new()

fn started() -> Follower {
  var follower = Follower(Folders { cards: "cards", roots: ["raid", "ssd"] })
  follower.sweep()
  _ = follower.step()
  follower
}

fn Follower.step(edit self) -> Bool {
  @listen(1s)
  @catch_up()
}

fn Follower.on_raid(self, path: Str) -> Version? { @inventory.roots[0].files.get(path) }

test "a quiet round takes its time and changes nothing" {
  var follower = started()
  before = Clock.monotonic()
  expect not follower.step() and Clock.monotonic() - before >= 1s
}

test "files that arrive, move and go are followed without a sweep" {
  var follower = started()
  io.save("raid/new", "x")
  io.rename("raid/day/clip", "raid/day/take")
  io.remove("ssd/other")
  expect follower.step()
  expect follower.inventory.roots.map(root => root.files.keys().sorted())
    == [["day/take", "new"], []]
}

test "renaming a folder keeps its files' versions" {
  var follower = started()
  before = follower.on_raid("day/clip")
  io.rename("raid/day", "raid/monday")
  expect follower.step() and before is not none and follower.on_raid("monday/clip") == before
}

test "a write or a gap in the reports makes a new version, even with the same stamp" {
  var follower = started()
  before = follower.on_raid("day/clip") else panic("it was scanned")
  kind = each(unix.ChangeKind.written, :closed_after_write, :events_lost, :watch_ended)
  follower.followed[0].changes.push(unix.Change { id: 0, kind, name: "day/clip".bytes })
  expect follower.step()
  expect follower.on_raid("day/clip") is some(after)
    and after.stamp == before.stamp
    and after != before
}

test "a write through a hard link in one root renews the file in the other" {
  file_details.make_hard_link("raid/day/clip", "ssd/link")
  var follower = started()
  before = follower.on_raid("day/clip")
  follower.followed[1].changes.push(unix.Change { id: 0, kind: :written, name: "link".bytes })
  expect follower.step() and follower.on_raid("day/clip") != before
}

test "a write renews the file even if the name that it went through is new, or has gone since" {
  is_new = each(true, false)
  file_details.make_hard_link("raid/day/clip", if is_new { "outside" } else { "ssd/link" })
  var follower = started()
  before = follower.on_raid("day/clip") else panic("it was scanned")
  if is_new { io.rename("outside", "ssd/link") } else { io.rename("ssd/link", "outside") }
  follower.followed[1].changes.push(unix.Change { id: 0, kind: :written, name: "link".bytes })
  expect follower.catch_up()
  expect follower.on_raid("day/clip") is some(after) and after.since > before.since
}

test "when the watches fail, every file is a new version, and they're watched again" {
  var follower = started()
  before = follower.inventory.versions()
  for _ in follower.followed { Watch.read.answer_next(:failed(:other)) }
  expect follower.step()
  expect follower.inventory.versions().size == 3
    and not follower.inventory.versions().has_any(before)
  io.remove("raid/day/clip")
  expect follower.step() and follower.on_raid("day/clip") is none
}

test "a card that leaves and returns between two rounds is started afresh, and watched again" {
  var follower = started()
  before = follower.inventory.cards["A"].files["clip"]
  io.rename("cards/A", "ejected")
  follower.listen(1s)
  io.rename("ejected", "cards/A")
  expect follower.catch_up() and follower.inventory.cards["A"].files["clip"] != before
  io.save("cards/A/more", "x")
  expect follower.step() and follower.inventory.cards["A"].files.size == 2
}

test "a folder on a card that can no longer be read is an obstacle at once" {
  io.make_folders("cards/A/DCIM")
  var follower = started()
  file_details.chmod("cards/A/DCIM", 0)
  expect follower.step() and follower.inventory.cards["A"].obstacles.keys() == ["DCIM"]
}

test "a file that's replaced by a symbolic link is gone" {
  var follower = started()
  io.remove("raid/day/clip")
  file_details.make_symlink("../../ssd/other", "raid/day/clip")
  expect follower.step() and follower.on_raid("day/clip") is none
}

test "cards are followed as they come and go" {
  var follower = started()
  io.rename("cards/A", "cards/B")
  expect follower.step() and follower.inventory.cards.keys() == ["B"]
  io.save("cards/B/more", "x")
  expect follower.step() and follower.inventory.cards["B"].files.size == 2
  io.remove_tree("cards/B")
  expect follower.step() and follower.inventory.cards.is_empty()
}

fn Follower.versions_at(self, place: Place) -> List<Version> {
  match place {
    :card(name) => @inventory.cards[name].files.values()
    :skipped_card(name) => @inventory.skipped_cards[name].files.values()
    :root(root) => @inventory.roots[root].files.values()
  }
}

test "nothing is remembered about a card or a root that's swapped for one that looks the same" {
  io.make_folders("cards/A/day")
  io.rename("cards/A/clip", "cards/A/day/clip")
  Fs.max_watches = each(none, some(0))  // Linux reports a mount to no watch.
  var follower = started()
  (place, other) = each((Place.card("A"), Place.root(0)), (Place.root(0), Place.card("A")))
  [before] = follower.versions_at(place) else panic("it has one file")
  untouched = follower.versions_at(other)

  // Moving a file's folder leaves the file's stamp as it was.
  top = follower.folders.path(place)
  io.rename(top, "ejected")
  io.make_folders(top)
  io.rename("ejected/day", "{top}/day")
  expect follower.step()
  expect follower.versions_at(place) is [after] and after.stamp == before.stamp and after != before
  expect follower.versions_at(other) == untouched
}

test "nothing is remembered about a card or a root that has been away" {
  Fs.max_watches = each(none, some(0))
  var follower = started()
  place = each(Place.card("A"), Place.root(0))
  [before] = follower.versions_at(place) else panic("it has one file")

  top = follower.folders.path(place)
  io.rename(top, "ejected")
  expect follower.step() and not follower.inventory.versions().has(before)
  io.rename("ejected", top)
  expect follower.step()
  expect follower.versions_at(place) is [after] and after.stamp == before.stamp and after != before
}

test "with no watches to be had, there's a warning, and sweeps still find changes" {
  Fs.max_watches = 0
  var follower = started()
  expect follower.warnings().size == 3
  io.remove("raid/day/clip")
  Fs.max_watches = none
  follower.sweep()
  expect follower.on_raid("day/clip") is none and follower.warnings().is_empty()
}
