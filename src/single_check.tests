// A single check ends, and has the right answer, whatever goes on around it.
import io
import system { Disks }
import tasks
import unix { FakeWatch, FileInfo, Watch }
import ./board { Board }
import ./checker { JobQueue, Jobs }
import ./fake_set { Move, Mover, disk, on_set, put_frame, with_records }
import ./folders { Folders }
import ./watcher { check_once }

with Fs, Disk, Disks, FileInfo, FileControl = disk(), Watch = FakeWatch.new(), Jobs = JobQueue()

// Files that keep arriving. All have the size of the cards' clips, and of the recorded one.
table Stream  | top: Path {
  to_raid     | "raid"
  to_ssd      | "ssd"
  to_the_card | "cards/B"
  new_cards   | "cards"
}

type Streams = List<(Stream, Bool)> where 1 <= it.size <= 2  // The Bool is for a folder each.

fn copy_for_good(streams: Streams) {
  var frame = 100
  while tasks.sleep(40ms) is :woke {
    frame += 1
    for (stream, has_folders) in streams {
      folder = if has_folders or stream is :new_cards { "{frame}" } else { "frames" }
      put_frame("{stream.top}/{folder}", frame)
    }
  }
}

test "a single check soon answers for what was there, whatever keeps arriving" (streams: Streams) {
  set_time_limit(120s)
  Fs.files["records/B.1.record"] = "{"0".repeat(64)} 3 lost\n".bytes
  folders = Folders {
    ..if each(false, true) { with_records() } else { on_set() },
    only: Set.of(each([], ["A", "B"])),
  }

  var shown: Frozen<Board>? = none
  tasks.limit_waits(3s, () => {
    _ = tasks.race(
      () => {
        answer = check_once(folders, 500ms)
        if not tasks.is_canceled() { shown = answer }
      },
      () => checker.run(folders),
      () => copy_for_good(streams),
    )
  })

  expect shown is some(found) and found.calls_safe("A") and not found.calls_safe("B")
}

test "a single check credits a copy whose folder is renamed, whenever that is" {
  set_time_limit(120s)
  io.remove_tree("cards/B")
  io.make_folders("records")
  with FileInfo = Mover {
    moves: [Move { before_call: each(0..200), from: "ssd/A", to: "ssd/Song 3" }],
  } {
    tasks.limit_waits(10s, () => {
      (shown, _) =
        tasks.all(() => check_once(with_records(), 100ms), () => checker.run(with_records()))
      expect shown.calls_safe("A") and shown.records.map(line => line.status) == [:kept]
    })
  }
}

test "a single check ends even if renaming never lets up" {
  io.rename("ssd/A", "ssd/0")
  gap = each(1, 7, 20, 50)
  moves = List.filled_by(2000, turn => Move {
    before_call: turn * gap,
    from: "ssd/{turn}",
    to: "ssd/{turn + 1}",
  })

  with FileInfo = Mover { moves } {
    tasks.limit_waits(5s, () => {
      _ = tasks.race(
        () => {
          _ = check_once(on_set(), 100ms)
          expect not tasks.is_canceled()
        },
        () => checker.run(on_set()),
      )
    })
  }
}
