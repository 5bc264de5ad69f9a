// A read or a save that fails is tried again, and puts off nothing else for good.
import io
import system { Disks }
import tasks
import unix { FakeWatch, FileInfo, Watch }
import ./board { Board }
import ./checker { JobQueue, Jobs }
import ./clearance { Verdict }
import ./fake_set { BadSectors, bad_sectors, disk, on_set, with_records }
import ./folders { Folders }
import ./made_up
import ./noticeboard { Notice, Noticeboard }
import ./record
import ./watcher { check_once, watch }

with Fs, Disk, Disks, FileInfo, FileControl = disk(), Watch = FakeWatch.new(), Jobs = JobQueue()

fn verdicts_after(time: Duration) -> List<Verdict> {
  _ = tasks.sleep(time)
  shown = Noticeboard.current(Clock.monotonic()) else panic("a board has been posted")
  shown.cards.map(card => card.verdict)
}

// Runs a scene beside a live watcher.
fn while_watching(folders: Folders, scene: fn()) {
  _ = tasks.race(scene, () => watch(folders, 2s), () => checker.run(folders))
}

fn shows_within(time: Duration, is_right: fn(Board) -> Bool) -> Bool {
  deadline = Clock.monotonic() + time
  while Clock.monotonic() < deadline {
    _ = tasks.sleep(500ms)
    if Noticeboard.current(Clock.monotonic()) is some(shown) and is_right(shown) { return true }
  }

  false
}

fn put_thrice(path: Str, contents: Str) {
  for top in ["cards", "raid", "ssd"] { Fs.files["{top}/{path}"] = contents.bytes }
}

type Top = cards | raid | ssd
type ClipNumber = Int where 0 <= it < 3
type BadFiles = List<(Top, ClipNumber, Bool)> where it.size <= 5  // The Bool says if it recovers.

// How card B's one clip and its copies are named, beside the clips of card A.
table Likeness | contents: Str    | copied_as: Str {
  other_size   | "a longer dance" | "B/C0"
  same_size    | "take B"         | "B/take"
  older_twin   | "take B"         | "0/C0"
}

test "a file that couldn't be read is tried again after 3 s" with Noticeboard = Notice() {
  Disk.read_at_yielding.answer_next(:failed(:other))
  tasks.limit_waits(5s, () => {
    _ = tasks.all(
      () => {
        expect verdicts_after(3s) == [:hold, :hold]
        expect verdicts_after(1.5s) == [:safe, :hold]
      },
      () => watch(on_set(), 100ms),
      () => checker.run(on_set()),
    )
  })
}

test "a single check doesn't try a file again" {
  Disk.read_at_yielding.answer_next(:failed(:other))
  tasks.limit_waits(10s, () => {
    (shown, _) = tasks.all(() => check_once(on_set(), 100ms), () => checker.run(on_set()))
    expect shown.cards.map(card => card.verdict) == [:hold, :hold]
  })
}

test "two files that are slow to fail don't keep a good card from being cleared"
    with Noticeboard = Notice() {
  set_time_limit(120s)
  put_thrice("A/also", "tin")
  put_thrice("B/two", "a longer dance")
  top = each("cards", "ssd")
  with Disk = bad_sectors([("{top}/A/one", 40s), ("{top}/A/also", 40s)]) {
    while_watching(on_set(), () => {
      expect shows_within(30s, shown => shown.calls_safe("B") and not shown.calls_safe("A"))
      expect shows_within(45s, shown => shown.calls_safe("A"))
    })
  }
}

test "whichever files are slow to fail, all that can be read is checked" (drawn: BadFiles)
    with Noticeboard = Notice() {
  set_time_limit(120s)
  (likeness, has_spare_root) = (each(Likeness.all), each(false, true))
  for top in Top.all { io.remove_tree("./{top.name}") }
  for number in 0..3 {
    put_thrice("A/C{number}", "take {number}")
    if has_spare_root { Fs.files["van/renamed {number}"] = "take {number}".bytes }
  }

  Fs.files["cards/B/C0"] = likeness.contents.bytes
  for root in ["raid", "ssd"] {
    Fs.files["{root}/{likeness.copied_as}"] = likeness.contents.bytes
    Fs.files["{root}/wiped"] = "the finale".bytes
  }

  finale: record.Clips = Map.of_pairs([("wiped", made_up.fingerprint("the finale"))])
  Fs.files["records/Z.1.record"] = record.format(finale).bytes

  bad = Map.of(drawn, ((top, number, recovers)) => ("{top.name}/A/C{number}", recovers))
  lacking = List.filled_by(3, number => "C{number}").filter(clip => {
    good_copies = ["raid", "ssd"].count(root => bad.get("{root}/A/{clip}") != false)
    bad.get("cards/A/{clip}") == false or good_copies < if has_spare_root { 1 } else { 2 }
  })

  folders = Folders { ..with_records(), roots: ["raid", "ssd", "van"] }
  with Disk = bad_sectors(bad.map((path, recovers) => (path, if recovers { 60s } else { 24h }))) {
    while_watching(folders, () => {
      // A bad file that could be card B's copy may have to be tried first.
      limit = if likeness is :other_size { 30s } else { 30s + 16s * bad.size }
      expect shows_within(limit, shown => shown.calls_safe("B"))
      expect shows_within(5m, shown => {
        shown.cards.any(card => card.name == "A" and card.holdups.map(held => held.path) == lacking)
          and shown.records.any(line => line.name.card == "Z" and line.status is :kept)
      })
    })
  }
}

test "a record that's slow to fail doesn't put off another card's answer" {
  put_thrice("B/two", "tan")
  red: record.Clips = Map.of_pairs([("one", made_up.fingerprint("red"))])
  Fs.files["records/A.1.record"] = record.format(red).bytes
  with Disk = BadSectors { mended_at: Map(), fails_writes: true } {
    tasks.limit_waits(30s, () => {
      _ = tasks.race(
        () => {
          shown = check_once(with_records(), 100ms)
          expect not tasks.is_canceled() and shown.calls_safe("A")
          expect shown.text().contains("B  DO NOT WIPE   its record can't be saved")
        },
        () => checker.run(with_records()),
      )
    })
  }
}
