// Saving a cleared card's record.
import server/scenarios {
  CommandResult, becomes_true, main_host, read_file, remove_file, run_command, start_command, wait,
  write_file,
}
import /src/main {
  copied_twice, expect_board, is_safe, latest, line_for, make_folders, names_in, on_machine, on_set,
  once_recorded, record_of_a, remove_tree, with_records, write_files,
}

test "a card is recorded once, and a next load that's copied over it puts it at risk"
    with scenarios {
  on_machine(() => {
    files = copied_twice("A001/CLIP/C0001.MP4", "dance\n")
      + copied_twice("A001/CLIP/C0001.XML", "<clip/>\n")
    write_files(files)
    for _ in 0..2 {
      expect_board(with_records, 0, """
        A001  SAFE TO WIPE  2 of 2 clips verified twice

        Records:
        A001.1  KEPT          2 of 2 clips verified twice
        """)
      expect names_in("records") == ["A001.1.record"]
      expect read_file("records/A001.1.record")
        == line_for("CLIP/C0001.MP4", "dance\n") + line_for("CLIP/C0001.XML", "<clip/>\n")
    }

    next_load = ["cards/A001/CLIP", "raid/A001 second load", "ssd/A001/CLIP"].map(
      folder => ("{folder}/C0001.MP4", copy "twirl\n")
    )
    write_files(next_load)
    expect_board(with_records, 3, """
      A001  SAFE TO WIPE  2 of 2 clips verified twice

      Records:
      A001.1  AT RISK       1 of 2 clips verified twice
      A001.2  KEPT          2 of 2 clips verified twice

      A001.1 is short of copies:
        CLIP/C0001.MP4  raid: verified as A001/CLIP/C0001.MP4; ssd: no copy
      """)
  })
}

test "a card that's partly wiped needs no new record" with scenarios {
  once_recorded(process => {
    remove_file("cards/A/DCIM/C1.MP4")
    wait(6s)
    expect latest(process, "A") == "SAFE TO WIPE, 1 of 1 clip verified twice"
    expect names_in("records") == ["A.1.record"]
  })
}

test "a safe card's record is saved again if it's removed or damaged" with scenarios {
  once_recorded(process => {
    is_removed = each(true, false)
    if is_removed {
      remove_file("records/A.1.record")
    } else {
      write_file("records/A.1.record", "")
    }

    wait(6s)
    expect is_safe(process)
    expect read_file("records/A.{if is_removed { 1 } else { 2 }}.record") == record_of_a()
  })
}

test "a record that was cut short is at risk, and keeps its bytes and its number" with scenarios {
  cut_short = line_for("C1.MP4", "finale\n").trim_end()
  files: List<(Text, Text)> = [
    ("records/A001.2.record", line_for("C1.MP4", "song\n")),
    ("raid/old/C1.MP4", "song\n"),
    ("ssd/old/C1.MP4", "song\n"),
    ("records/A001.9.record", cut_short),
    ("records/notes.txt", "day 1\n"),
  ]

  on_machine(() => {
    write_files(files + copied_twice("A001/C1.MP4", "finale\n"))
    expect_board(with_records, 3, """
      A001  SAFE TO WIPE  1 of 1 clip verified twice

      Records:
      A001.9   AT RISK       its record can't be read
      A001.2   KEPT          1 of 1 clip verified twice
      A001.10  KEPT          1 of 1 clip verified twice
      """)
    expect read_file("records/A001.9.record") == cut_short
  })
}

test "odd names are spelled out once, in a record and on the board" with scenarios {
  on_machine(() => {
    write_files(copied_twice("A\n/C\\\t", "dance"))
    expect run_command("{with_records} --once").exit_code == 0
    expect read_file("records/A\n.1.record") == line_for(`C\\\x09`, "dance")
    remove_tree("cards/A\n")
    remove_tree("ssd/A\n")
    (card, clip) = (`A\x0a`, `C\\\x09`)
    expect_board(with_records, 3, """
      No cards.

      Records:
      {card}.1  AT RISK       0 of 1 clip verified twice

      {card}.1 is short of copies:
        {clip}  raid: verified as {card}/{clip}; ssd: no copy
      """)
  })
}

test "a card isn't cleared while the disk is too full for its record" with scenarios {
  on_set(() => {
    write_file("ssd/take 2", "other dance")
    make_folders("records")
    main_host().edit_disk(disk => disk.free_bytes = 0)
    expect run_command("{with_records} --once")
      == CommandResult { exit_code: 1, stdout: "A  DO NOT WIPE   its record can't be saved\n" }

    process = start_command(with_records)
    wait(20s)
    expect not process.stdout().contains("SAFE") and names_in("records").is_empty()
    main_host().edit_disk(disk => disk.free_bytes = 1000)
    expect becomes_true(6s, () => is_safe(process))
  })
}

test "two watchers share a record, or each save their own if their cards differ" with scenarios {
  set_time_limit(120s)
  on_set(() => {
    write_file("ssd/take 2", "other dance")
    write_file("other/A/C1.MP4", "first dance")
    second = each("cards", "other")
    codes = simulate(only: [:slow], () => {
      ["cards", second]
        .map(
          cards => start_command(
            "--cards {cards} --backup raid --backup ssd --records records --settle 50ms --once"
          )
        )
        .map(process => process.wait_for_exit(10m))
    })

    expect codes == [some(0), some(0)]
    saved = names_in("records").map(name => read_file("records/{name}") else panic("it's listed"))
    expect Set.of(saved).size == saved.size
    expect Set.of(saved) == Set.of([
      record_of_a(),
      if second == "cards" { record_of_a() } else { line_for("C1.MP4", "first dance") },
    ])
  })
}

test "whatever fails, a card that was called safe has its record, and no record is partial"
    with scenarios {
  set_time_limit(120s)
  on_set(() => {
    write_file("ssd/take 2", "other dance")
    make_folders("records")
    result = simulate(() => run_command("{with_records} --once"))
    scenarios.power_loss()
    saved = names_in("records").filter(name => name.ends_with(".record"))
    expect saved.all(name => read_file("records/{name}") == record_of_a())
    expect not saved.is_empty() or not result.stdout.contains("SAFE")
  })
}
