// Whether a record's clips still have their copies.
import file_details
import server/scenarios { becomes_true, remove_file, start_command, wait, write_file }
import /src/main {
  by_hand, copied_twice, expect_board, is_safe, latest, line_for, names_in, on_machine,
  once_recorded, remove_tree, with_records, write_files,
}

const beside_cards =
  "--cards media --backup media/raid --backup media/ssd --records records --settle 50ms"

test "a record is kept by copies of any name, with no card there" with scenarios {
  files: List<(Text, Text)> = [
    ("records/A001.1.record", line_for("C1.MP4", "take 1\n") + line_for("take 2.wav", "take 2\n")),
    ("media/raid/song/wide.mp4", "take 1\n"),
    ("media/raid/song/C1.MP4", "take 2\n"),
    ("media/ssd/x", "take 1\n"),
    ("media/ssd/y", "take 2\n"),
    ("media/ssd/A001/C1.MP4", "take 9\n"),
  ]

  on_machine(() => {
    write_files(files)
    expect_board(beside_cards, 1, """
      No cards.

      Records:
      A001.1  KEPT          2 of 2 clips verified twice
      """)
  })
}

test "a recorded clip's copy doesn't count if it's in the trash, cut short or different"
    with scenarios {
  files: List<(Text, Text)> = [
    ("records/A001.1.record", [1, 2, 3, 4].map(n => line_for("C{n}.MP4", "take {n}\n")).join("")),
    ("media/raid/song/wide.mp4", "take 1\n"),
    ("media/ssd/.Trash-1000/files/C1.MP4", "take 1\n"),
    ("media/raid/A001/C2.MP4", "take"),
    ("media/ssd/close.mp4", "take 2\n"),
    ("media/raid/A001/C3.MP4", "take 8\n"),
    ("media/ssd/A001/C3.MP4", "take 8\n"),
    ("media/raid/A001/C4.MP4", "take 4\n"),
    ("media/ssd/A001/C4.MP4", "take 4\n"),
  ]

  on_machine(() => {
    write_files(files)
    expect_board(beside_cards, 3, """
      No cards.

      Records:
      A001.1  AT RISK       1 of 4 clips verified twice

      A001.1 is short of copies:
        C1.MP4  raid: verified as song/wide.mp4; ssd: no copy
        C2.MP4  raid: no copy; ssd: verified as close.mp4
        C3.MP4  raid: no copy; ssd: no copy
      """)
  })
}

test "a record with more lines serves, and none clears a card that lacks a copy" with scenarios {
  files: List<(Text, Text)> = [
    ("raid/A001/C1.MP4", "take 1\n"),
    ("ssd/A001/C1.MP4", "take 1\n"),
    ("records/A001.1.record", line_for("C1.MP4", "take 1\n") + line_for("C2.MP4", "take 2\n")),
    ("cards/B002/S1.WAV", "song\n"),
    ("raid/B002/S1.WAV", "song\n"),
    ("records/B002.1.record", line_for("S1.WAV", "song\n")),
    ("cards/C003/N1.MP4", "never copied\n"),
  ]

  on_machine(() => {
    write_files(files + copied_twice("A001/C2.MP4", "take 2\n"))
    expect_board(with_records, 3, """
      A001  SAFE TO WIPE  1 of 1 clip verified twice
      B002  DO NOT WIPE   0 of 1 clip verified twice
      C003  DO NOT WIPE   0 of 1 clip verified twice

      Records:
      B002.1  AT RISK       0 of 1 clip verified twice
      A001.1  KEPT          2 of 2 clips verified twice

      B002 is held up by:
        S1.WAV  raid: verified; ssd: no copy

      C003 is held up by:
        N1.MP4  raid: no copy; ssd: no copy

      B002.1 is short of copies:
        S1.WAV  raid: verified as B002/S1.WAV; ssd: no copy
      """)
  })
}

test "a record's lines may be in any order, but not repeated or ended by CR LF" with scenarios {
  (dance, chorus) = (line_for("C1.MP4", "dance\n"), line_for("C2.MP4", "chorus\n"))
  on_machine(() => {
    write_file("records/A001.1.record", chorus + dance)
    write_file("records/A001.02.record", "not a record\n")
    write_file("records/A0012.1.record", dance + dance)
    write_file("records/B002.1.record", dance.replace("\n", "\r\n"))
    files = copied_twice("A001/C1.MP4", "dance\n") + copied_twice("A001/C2.MP4", "chorus\n")
    write_files(files)
    expect_board(with_records, 3, """
      A001  SAFE TO WIPE  2 of 2 clips verified twice

      Records:
      A0012.1  AT RISK       its record can't be read
      B002.1   AT RISK       its record can't be read
      A001.1   KEPT          2 of 2 clips verified twice
      """)

    // The malformed records are other cards', so they change nothing.
    expect_board("{with_records} --only A001", 0, """
      A001  SAFE TO WIPE  2 of 2 clips verified twice

      Records:
      A001.1  KEPT          2 of 2 clips verified twice
      """)
    expect names_in("records").size == 4
  })
}

test "a wiped card's record stays KEPT until a copy is replaced by a hard link" with scenarios {
  on_machine(() => {
    write_files(copied_twice("A001/C0001.MP4", "dance"))
    process = start_command(with_records)
    expect becomes_true(2s, () => latest(process, "A001").starts_with("SAFE"))
    remove_tree(each("cards/A001", "cards/A001/C0001.MP4"))
    wait(20s)
    expect process.stdout().count("Record") == 1
    expect latest(process, "Record A001.1") == "KEPT, 1 of 1 clip verified twice"

    remove_file("ssd/A001/C0001.MP4")
    by_hand(() => file_details.make_hard_link("raid/A001/C0001.MP4", "ssd/A001/C0001.MP4"))

    wait(20s)
    expect process.stdout().count("Record A001.1: ") == 2
    expect latest(process, "Record A001.1") == "AT RISK, 0 of 1 clip verified twice"
    expect latest(process, "Record A001.1/C0001.MP4")
      == "raid: verified as A001/C0001.MP4; ssd: only a hard link"

    write_file("ssd/rescued.mp4", "dance")
    expect becomes_true(1s, () => latest(process, "Record A001.1").starts_with("KEPT"))
    expect latest(process, "Record A001.1/C0001.MP4") == "no longer listed"
  })
}

test "records that are added, changed and removed by hand are noticed by the next sweep"
    with scenarios {
  once_recorded(process => {
    for (contents, state) in [
      (line_for("C1", "first dance"), "KEPT, 1 of 1 clip verified twice"),
      (line_for("C1", "first dancE"), "AT RISK, 0 of 1 clip verified twice"),
      (copy "notes", "AT RISK, its record can't be read"),
    ] {
      write_file("records/B.7.record", contents)
      expect becomes_true(6s, () => latest(process, "Record B.7") == state)
    }

    remove_file("records/B.7.record")
    expect becomes_true(6s, () => latest(process, "Record B.7") == "gone")
    expect process.stdout().count(" A: SAFE") == 1 and is_safe(process)
  })
}
