// Drives that are missing, are unplugged or hang.
import server/scenarios {
  CommandResult, becomes_true, remove_file, run_command, set_disk_fault, start_command, wait,
  write_file,
}
import /src/main {
  is_kept, is_safe, latest, make_folders, on_machine, on_set, once_cleared, once_recorded,
  remove_tree, usual_arguments, with_records,
}

test "folders that are missing are warned about, and clear nothing" with scenarios {
  on_set(() => {
    expect run_command("--once --cards typo --backup raid --backup gone") == CommandResult {
      exit_code: 1,
      stdout: """
        No cards.

        Warning: gone can't be read: no such file or folder
        Warning: the cards folder can't be read: no such file or folder

        """,
    }
  })
}

test "a root on a drive that isn't plugged in yet is only a warning" with scenarios {
  on_set(() => {
    result = run_command("{usual_arguments} --backup shuttle/monday --once")
    expect result.exit_code == 1
    expect result.stdout.ends_with("Warning: monday can't be read: no such file or folder\n")
  })
}

test "any folder is picked up when it appears, however much of its path was missing"
    with scenarios {
  on_machine(() => {
    (late, below) = (each(0..3), each("", "/crew", "/crew/monday"))
    [cards, raid, ssd] = ["cards{below}", "raid{below}", "ssd{below}"]
    clips = ["{cards}/A/C1.MP4", "{raid}/C1.MP4", "{ssd}/C1.MP4"]
    for index, clip in clips {
      if index != late { write_file(clip, "dance") }
    }

    process = start_command("--cards {cards} --backup {raid} --backup {ssd}")
    wait(3s)
    expect process.stdout().contains("can't be read: no such file or folder")
    write_file(clips[late], "dance")
    expect becomes_true(5s, () => is_safe(process))
  })
}

test "roots that turn out to overlap once their drive is there clear nothing" with scenarios {
  on_set(() => {
    inner = each("shuttle/monday", "shuttle/monday/again")
    process = start_command("--cards cards --backup shuttle/monday --backup {inner}")
    wait(1s)
    for path in ["1", "again/1"] { write_file("shuttle/monday/{path}", "first dance") }
    for path in ["2", "again/2"] { write_file("shuttle/monday/{path}", "other dance") }
    wait(10s)
    expect process.stdout().contains("is within another backup root, so it doesn't count")
    expect not process.stdout().contains("SAFE")
  })
}

test "unplugging a spare drive logs nothing, and holds up no card or record" with scenarios {
  on_set(() => {
    write_file("ssd/take 2", "other dance")
    make_folders("van/monday")
    process = start_command("{with_records} --backup van/monday")
    wait(2s)
    remove_tree("van")
    wait(10s)
    expect process.stderr() == "" and is_safe(process) and is_kept(process)
  })
}

test "a drive that hangs withdraws the clearance until it answers" with scenarios {
  once_cleared(process => {
    set_disk_fault(:stalled("ssd"))

    // It's up to 5 s until a sweep runs into the hang, and the board is trusted for 5 s more.
    expect becomes_true(
      11s,
      () => latest(process, "A") == "DO NOT WIPE, can't be confirmed just now",
    )
    set_disk_fault(:ok)
    expect becomes_true(2s, () => is_safe(process))
  })
}

test "a copy that's removed while a drive hangs isn't credited when the drive answers"
    with scenarios {
  once_cleared(process => {
    set_disk_fault(:stalled("ssd"))
    write_file("ssd/note", "x")
    expect becomes_true(11s, () => not is_safe(process))
    remove_file("raid/A/finale.mp4")
    printed = process.stdout().size
    set_disk_fault(:ok)
    wait(10s)
    expect latest(process, "A") == "DO NOT WIPE, 1 of 2 clips verified twice"
    expect not process.stdout()[printed..].contains("SAFE")
  })
}

test "--once doesn't credit a copy that was removed while a drive hung" with scenarios {
  on_set(() => {
    write_file("ssd/take 2", "other dance")
    process = start_command("{usual_arguments} --once --settle 100ms")

    // The hang begins in each of its rounds in turn. It must miss the few milliseconds between the
    // last look at the disks and the printing, when it would be too late to matter.
    wait(20ms + 100ms * each(0..12))
    if process.exit_code() is not none { return }
    set_disk_fault(:stalled("ssd"))
    write_file("ssd/note", "x")
    wait(10s)
    expect process.exit_code() is none
    remove_file("raid/A/finale.mp4")
    wait(10s)
    set_disk_fault(:ok)
    expect process.wait_for_exit(10s) == 1
    expect process.stdout().contains("DCIM/C2.MP4  raid: no copy; ssd: verified")
  })
}

test "no record is KEPT while a drive hangs, and none stops being at risk" with scenarios {
  once_recorded(process => {
    write_file("records/B.1.record", "")
    wait(6s)
    set_disk_fault(:stalled("ssd"))
    expect becomes_true(
      11s,
      () => latest(process, "Record A.1") == "CHECKING, can't be confirmed just now",
    )
    expect latest(process, "Record B.1") == "AT RISK, can't be confirmed just now"
    set_disk_fault(:ok)
    expect becomes_true(2s, () => is_kept(process))
  })
}
