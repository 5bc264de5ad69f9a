// A records folder that can't be used, or goes away.
import file_details
import server/scenarios {
  CommandResult, becomes_true, main_host, read_file, remove_file, run_command, start_command, wait,
  write_file,
}
import /src/main {
  by_hand, is_kept, is_safe, latest, line_for, make_folders, move, names_in, on_set, once_recorded,
  remove_tree, usual_arguments,
}

const folder_is_gone = "the records folder can't be read: no such file or folder"

test "a records folder that's in the wrong place, or can't be made or listed, is refused"
    with scenarios {
  on_set(() => {
    write_file("ssd/take 2", "other dance")
    write_file("plain", "")
    make_folders("locked")
    by_hand(() => file_details.chmod("locked", 0x140))
    by_hand(() => file_details.make_symlink("ssd", "alias"))
    before = main_host().edit_disk(disk => (copy disk.files, copy disk.folders))
    for (more, problem) in [
      ("raid/records", "is within the backup root raid"),
      ("raid", "is within the backup root raid"),
      ("alias/new/records", "is within the backup root ssd"),
      ("van/day/records --backup van/day", "is within the backup root van/day"),
      ("cards", "is within the cards folder"),
      ("cards/A/records", "is within the cards folder"),
      ("plain", "can't be read: it isn't a folder"),
      ("plain/records", "can't be read: it isn't a folder"),
      ("locked/records", "can't be made: access is denied"),
    ] {
      expect run_command("{usual_arguments} --once --records {more}")
        == CommandResult { exit_code: 2, stderr: "safe-to-wipe: the records folder {problem}\n" }
    }

    expect main_host().edit_disk(disk => (copy disk.files, copy disk.folders)) == before
  })
}

test "no card is cleared while the records folder is a plain file" with scenarios {
  once_recorded(process => {
    move("records", "away")
    write_file("records", "")
    for top in ["cards", "raid", "ssd"] { write_file("{top}/B002/S1.WAV", "song") }
    wait(20s)
    for card in ["A", "B002"] {
      expect latest(process, card) == "DO NOT WIPE, its record can't be saved"
    }

    expect not process.stdout().contains("B002: SAFE")
    expect latest(process, "Warning") == "the records folder can't be read: it isn't a folder"

    remove_file("records")
    move("away", "records")
    expect becomes_true(6s, () => latest(process, "B002").starts_with("SAFE") and is_safe(process))
    expect names_in("records") == ["A.1.record", "B002.1.record"]
    expect read_file("records/B002.1.record") == line_for("S1.WAV", "song")
  })
}

test "no card is safe while the records folder's drive is unplugged" with scenarios {
  on_set(() => {
    write_file("ssd/take 2", "other dance")
    process = start_command("{usual_arguments} --records van/monday/records --settle 50ms")
    expect becomes_true(2s, () => is_safe(process))
    move("van", "away")
    wait(20s)
    expect latest(process, "A") == "DO NOT WIPE, its record can't be saved"
    expect latest(process, "Warning") == folder_is_gone and not names_in(".").has("van")

    move("away", "van")
    expect becomes_true(6s, () => is_safe(process))
    expect names_in("van/monday/records") == ["A.1.record"] and process.stderr() == ""
  })
}

test "a record is still guarded while its folder is away" with scenarios {
  once_recorded(process => {
    remove_tree("cards/A")
    move("records", "away")
    write_file("records", "")
    wait(10s)
    expect is_kept(process)
    remove_file("ssd/take 2")
    expect becomes_true(500ms, () => latest(process, "Record A.1").starts_with("AT RISK"))
  })
}

test "a records folder that's moved away isn't made again, and its records stay guarded"
    with scenarios {
  once_recorded(process => {
    remove_tree("cards/A")
    move("records", "away")
    wait(20s)
    expect latest(process, "Warning") == folder_is_gone and not names_in(".").has("records")
    expect is_kept(process) and process.stdout().count("Record") == 1

    remove_file("ssd/take 2")
    expect becomes_true(500ms, () => latest(process, "Record A.1").starts_with("AT RISK"))
    move("away", "records")
    expect becomes_true(6s, () => latest(process, "No longer so") == folder_is_gone)
  })
}
