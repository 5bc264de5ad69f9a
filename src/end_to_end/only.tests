// Asking about some of the cards, with --only.
import file_details
import server/scenarios { CommandResult, read_file, run_command, write_file }
import /src/main {
  Entry, by_hand, copied_twice, expect_board, line_for, make_entry, make_folders, names_in,
  on_machine, on_set, quickly, remove_tree, with_records, write_files,
}

// The line that README.md gives a name under --only, and the group of lines that it's in.
fn line_with_only(found: Entry?, is_named: Bool) -> (Entry, Str)? {
  if found is some(entry) and entry.line is some(usual) {
    if entry is not :safe_card | :held_card | :empty_card { return (Entry.copied_file, usual) }
    if is_named { return (entry, usual) }
    return (Entry.copied_file, "DO NOT WIPE   not named, so it isn't checked")
  }

  if is_named { (Entry.copied_file, "DO NOT WIPE   no such card") } else { none }
}

test "--only answers for the named cards, and gives every other name a line" with scenarios {
  on_machine(() => {
    for top in ["cards", "raid"] { write_file("{top}/A001/C0001.MP4", "dance\n") }
    files =
      copied_twice("B002/C0001.MP4", "chorus\n") + copied_twice("C003/C0001.MP4", "the finale\n")
    write_files(files)
    expect_board("{quickly} --only B002", 0, """
      B002  SAFE TO WIPE  1 of 1 clip verified twice
      A001  DO NOT WIPE   not named, so it isn't checked
      C003  DO NOT WIPE   not named, so it isn't checked
      """)

    expect_board("{quickly} --only C003 --only A001 --only C003", 1, """
      C003  SAFE TO WIPE  1 of 1 clip verified twice
      A001  DO NOT WIPE   0 of 1 clip verified twice
      B002  DO NOT WIPE   not named, so it isn't checked

      A001 is held up by:
        C0001.MP4  raid: verified; ssd: no copy
      """)

    write_file("cards/B.txt", "call sheet, day 2\n")
    expect_board("{quickly} --only B002 --only B00", 1, """
      B002   SAFE TO WIPE  1 of 1 clip verified twice
      A001   DO NOT WIPE   not named, so it isn't checked
      B.txt  DO NOT WIPE   not a folder, so it isn't checked
      B00    DO NOT WIPE   no such card
      C003   DO NOT WIPE   not named, so it isn't checked
      """)

    expect_board("{quickly} --only B.txt", 1, """
      A001   DO NOT WIPE   not named, so it isn't checked
      B.txt  DO NOT WIPE   not a folder, so it isn't checked
      B002   DO NOT WIPE   not named, so it isn't checked
      C003   DO NOT WIPE   not named, so it isn't checked
      """)
  })
}

test "only a card's exact name names it" with scenarios {
  on_set(() => {
    write_file("ssd/take 2", "other dance")
    for name in ["", ".", "a", "A/", "./A", "cards/A", "A/DCIM", "A,A"] {
      result = run_command("{quickly} --once --only={name}")
      expect result.exit_code == 1 and result.stdout.lines().size == 2
      expect result.stdout.contains("no such card") and result.stdout.contains("not named")
    }
  })
}

test "a named card isn't there if the cards folder isn't" with scenarios {
  on_set(() => {
    remove_tree("cards")
    expect run_command("{quickly} --once --only A") == CommandResult {
      exit_code: 1,
      stdout: """
        A  DO NOT WIPE   no such card

        Warning: the cards folder can't be read: no such file or folder

        """,
    }
  })
}

test "--only saves and checks just the named cards' records, even for a card that's gone"
    with scenarios {
  rehearsal = line_for("C0001.MP4", "rehearsal\n")
  on_machine(() => {
    write_file("records/B002.1.record", rehearsal)
    write_file("raid/old/take1.mp4", "rehearsal\n")
    files = copied_twice("A001/C0001.MP4", "dance\n") + copied_twice("B002/C0001.MP4", "chorus\n")
    write_files(files)
    expect_board("{with_records} --only A001", 0, """
      A001  SAFE TO WIPE  1 of 1 clip verified twice
      B002  DO NOT WIPE   not named, so it isn't checked

      Records:
      A001.1  KEPT          1 of 1 clip verified twice
      """)
    expect names_in("records") == ["A001.1.record", "B002.1.record"]
    expect read_file("records/B002.1.record") == rehearsal

    expect_board("{with_records} --only B002", 3, """
      B002  SAFE TO WIPE  1 of 1 clip verified twice
      A001  DO NOT WIPE   not named, so it isn't checked

      Records:
      B002.1  AT RISK       0 of 1 clip verified twice
      B002.2  KEPT          1 of 1 clip verified twice

      B002.1 is short of copies:
        C0001.MP4  raid: verified as old/take1.mp4; ssd: no copy
      """)

    write_file("records/C003.1.record", line_for("C0001.MP4", "the finale\n"))
    for top in ["raid", "ssd"] { write_file("{top}/finale.mp4", "the finale\n") }
    expect_board("{with_records} --only C003", 1, """
      A001  DO NOT WIPE   not named, so it isn't checked
      B002  DO NOT WIPE   not named, so it isn't checked
      C003  DO NOT WIPE   no such card

      Records:
      C003.1  KEPT          1 of 1 clip verified twice
      """)
  })
}

test "a hard link to a skipped card's clip doesn't keep a named card's record" with scenarios {
  on_machine(() => {
    for path in ["cards/B/C1", "raid/C1"] { write_file(path, "dance") }
    make_folders("ssd")
    by_hand(() => file_details.make_hard_link("cards/B/C1", "ssd/C1"))

    write_file("records/A.1.record", line_for("C1", "dance"))
    expect_board("{with_records} --only A", 3, """
      A  DO NOT WIPE   no such card
      B  DO NOT WIPE   not named, so it isn't checked

      Records:
      A.1  AT RISK       0 of 1 clip verified twice

      A.1 is short of copies:
        C1  raid: verified as C1; ssd: no copy
      """)
  })
}

test "--only agrees with a model, whatever is there and whatever is named" (
  drawn: [(Entry?, Bool); 3],
) with scenarios {
  set_time_limit(120s)
  files: List<(Str, [u8])> = [("raid/1", "red"), ("ssd/1", "red"), ("elsewhere/clip", "red")]
  on_machine(files, () => {
    write_file("cards/A2/clip", "red")
    var arguments = "{with_records} --once --only A2", exit_code: u8 = 0
    var rows: List<(Int, Text)> = [(0, "A2  SAFE TO WIPE  1 of 1 clip verified twice")]
    var recorded: List<Text> = ["A2.1.record"]
    for index, name in [".a", "A1", "c3"] {
      (found, is_named) = drawn[index]
      if found is some(entry) {
        by_hand(() => make_entry("cards/{name}", entry))
        if entry is :backup_drive { arguments.add(" --backup cards/{name}/backups") }
      }

      if is_named {
        arguments.add(" --only {name}")
        if found == :safe_card { recorded.push("{name}.1.record") } else { exit_code = 1 }
      }

      (group, line) = line_with_only(found, is_named) else continue
      rows.push((Int(group), "{name}  {line}"))
    }

    result = run_command(arguments)
    expect result.stdout.cut_text("\n\n").0 == rows.sorted().map(row => row.1).join("\n")
    expect result.exit_code == exit_code and names_in("records") == recorded.sorted()
  })
}

test "whatever fails, --only clears neither a skipped card nor a named one that lacks a copy"
    with scenarios {
  set_time_limit(120s)
  on_set(() => {
    write_file("cards/B/C1.MP4", "first dance")
    make_folders("records")
    result = simulate(() => run_command("{with_records} --once --only A"))
    expect result.exit_code != 0 and not result.stdout.contains("SAFE")
    expect names_in("records").is_empty()
  })
}
