// Things in the cards folder that aren't cards.
import file_details
import io
import server/scenarios {
  CommandResult, becomes_true, run_command, start_command, wait, write_file,
}
import /src/main {
  Entry, by_hand, check, expect_board, is_safe, latest, make_entry, make_folders, on_machine,
  on_set, once_cleared, quickly, usual_arguments, write_files,
}

test "a loose file beside safe cards is on the board, and keeps the exit code at 1" with scenarios {
  var files: List<(Text, Text)> = [("cards/TOP.braw", "never copied\n")]
  for top in ["cards", "raid", "ssd"] {
    files.push(("{top}/DCIM/C1.MP4", "take 1\n"))
    files.push(("{top}/PRIVATE/C1.XML", "<clip/>\n"))
  }

  on_machine(() => {
    write_files(files)
    expect_board(quickly, 1, """
      DCIM      SAFE TO WIPE  1 of 1 clip verified twice
      PRIVATE   SAFE TO WIPE  1 of 1 clip verified twice
      TOP.braw  DO NOT WIPE   not a folder, so it isn't checked
      """)
  })
}

test "loose files follow the cards that are held up, even if they're hidden or have copies"
    with scenarios {
  var files: List<(Text, Text)> = [
    ("cards/.note", ""),
    ("cards/B002/C1.MP4", "song\n"),
    ("raid/B002/C1.MP4", "song\n"),
  ]
  for top in ["cards", "raid", "ssd"] {
    files.push(("{top}/A.MP4", "loose take\n"))
    files.push(("{top}/C003/C2.MP4", "take 2\n"))
  }

  on_machine(() => {
    write_files(files)
    expect_board(quickly, 1, """
      C003   SAFE TO WIPE  1 of 1 clip verified twice
      B002   DO NOT WIPE   0 of 1 clip verified twice
      .note  DO NOT WIPE   not a folder, so it isn't checked
      A.MP4  DO NOT WIPE   not a folder, so it isn't checked

      B002 is held up by:
        C1.MP4  raid: verified; ssd: no copy
      """)
  })
}

test "a symbolic link to a card is on the board until it's removed" with scenarios {
  on_set(() => {
    write_file("ssd/take 2", "other dance")
    write_file("elsewhere/C1.MP4", "never copied")
    by_hand(() => file_details.make_symlink("../elsewhere", "cards/B"))

    expect check() == CommandResult {
      exit_code: 1,
      stdout: """
        A  SAFE TO WIPE  2 of 2 clips verified twice
        B  DO NOT WIPE   a symbolic link, so it isn't checked

        """,
    }

    process = start_command(usual_arguments)
    expect becomes_true(5s, () => is_safe(process))
    expect latest(process, "B") == "DO NOT WIPE, a symbolic link, so it isn't checked"
    printed = process.stdout().size
    by_hand(() => io.remove("cards/B"))
    wait(500ms)
    expect process.stdout()[printed..].cut(' ').1 == "B: gone\n"
  })
}

test "a name's line follows it at once, as it becomes a file, a link and a card" with scenarios {
  once_cleared(process => {
    printed = process.stdout().size
    for (entry, state) in [
      (Entry.copied_file, "DO NOT WIPE, not a folder, so it isn't checked"),
      (Entry.link_to_root, "DO NOT WIPE, a symbolic link, so it isn't checked"),
      (Entry.empty_card, "EMPTY, no clips"),
      (Entry.pipe, "DO NOT WIPE, not a folder, so it isn't checked"),
    ] {
      by_hand(() => {
        io.remove("cards/B\n")
        make_entry("cards/B\n", entry)
      })

      wait(700ms)
      expect latest(process, `B\x0a`) == state
    }

    expect not process.stdout()[printed..].contains(" A: ")
  })
}

test "all that's in the cards folder is on the board, except a folder that holds a root" (
  entries: [Entry?; 4],
) with scenarios {
  set_time_limit(120s)
  files: List<(Str, [u8])> = [("raid/1", "red"), ("ssd/1", "red"), ("elsewhere/clip", "red")]
  on_machine(files, () => {
    make_folders("cards")
    var arguments = copy usual_arguments, rows = List<(Int, Text)>()
    for index, name in [".a", "A1", "B2", "c3"] {
      entry = entries[index] else continue
      by_hand(() => make_entry("cards/{name}", entry))
      if entry is :backup_drive { arguments.add(" --backup cards/{name}/backups") }
      if entry is :file_named_as_root { arguments.add(" --backup cards/{name}") }
      line = entry.line else continue

      // All that isn't a folder is in one group.
      group = if line.ends_with("isn't checked") { Entry.copied_file } else { entry }
      rows.push((Int(group), "{name}  {line}"))
    }

    result = run_command("{arguments} --settle 50ms --once")
    expected = rows.sorted().map(row => row.1)
    expect result.stdout.cut_text("\n\n").0
      == if rows.is_empty() { "No cards." } else { expected.join("\n") }
    is_all_safe = not rows.is_empty() and expected.all(row => row.contains("SAFE"))
    expect result.exit_code == if is_all_safe { 0 } else { 1 }
  })
}
