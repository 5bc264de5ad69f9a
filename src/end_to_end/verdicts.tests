// A card's verdict, and the reasons that the board gives for it.
import file_details
import server/scenarios { CommandResult, run_command, write_file }
import /src/main { by_hand, check, on_machine, on_set, quickly }

fn held_up(reason: Str) -> CommandResult {
  stdout = """
    A  DO NOT WIPE   1 of 2 clips verified twice

    A is held up by:
      DCIM/C2.MP4  raid: verified; ssd: {reason}

    """

  CommandResult { exit_code: 1, stdout }
}

test "a card is cleared when its last copy is there, whatever that's named" with scenarios {
  on_set(() => {
    expect check() == held_up("no copy")
    write_file("ssd/take 2", "other dance")
    expect check() == CommandResult { stdout: "A  SAFE TO WIPE  2 of 2 clips verified twice\n" }
  })
}

test "any two of three roots clear a card, and two copies under one don't" with scenarios {
  files: List<(Str, [u8])> = [
    ("cards/A001/C1.MP4", "dance\n"),
    ("raid/Song 1/wide.mp4", "dance\n"),
    ("van/take 1.mp4", "dance\n"),
    ("cards/B002/C1.MP4", "chorus\n"),
    ("ssd/B002/C1.MP4", "chorus\n"),
    ("ssd/B002 again/C1.MP4", "chorus\n"),
  ]

  on_machine(files, () => {
    result = run_command("{quickly} --backup van --once")
    expect result == CommandResult {
      exit_code: 1,
      stdout: """
        A001  SAFE TO WIPE  1 of 1 clip verified twice
        B002  DO NOT WIPE   0 of 1 clip verified twice

        B002 is held up by:
          C1.MP4  raid: no copy; ssd: verified; van: no copy

        Warning: raid and ssd are on the same disk
        Warning: raid and van are on the same disk

        """,
    }
  })
}

test "a damaged or unfinished copy is named" with scenarios {
  on_set(() => {
    write_file("ssd/A/C2.MP4", "other dancE")
    expect check() == held_up("no copy (A/C2.MP4 differs)")
    write_file("ssd/A/C2.MP4", "other")
    expect check() == held_up("no copy (A/C2.MP4 is shorter)")
  })
}

test "a copy that differs, is shorter or is longer is named" with scenarios {
  files: List<(Str, [u8])> = [
    ("cards/A001/C1.MP4", "take 1\n"),
    ("cards/A001/C2.MP4", "the chorus\n"),
    ("cards/A001/C3.MP4", "the grand finale\n"),
    ("raid/A001/C1.MP4", "take 1\n"),
    ("raid/A001/C2.MP4", "the chorus\n"),
    ("raid/A001/C3.MP4", "the grand finale\n"),
    ("ssd/A001/C1.MP4", "take 9\n"),
    ("ssd/A001/C2.MP4", "the"),
    ("ssd/A001/C3.MP4", "the grand finale\nand more\n"),
  ]

  on_machine(files, () => {
    result = run_command("{quickly} --once")
    expect result == CommandResult {
      exit_code: 1,
      stdout: """
        A001  DO NOT WIPE   0 of 3 clips verified twice

        A001 is held up by:
          C1.MP4  raid: verified; ssd: no copy (A001/C1.MP4 differs)
          C2.MP4  raid: verified; ssd: no copy (A001/C2.MP4 is shorter)
          C3.MP4  raid: verified; ssd: no copy (A001/C3.MP4 is longer)

        Warning: raid and ssd are on the same disk

        """,
    }
  })
}

test "a symbolic link isn't a copy" with scenarios {
  on_set(() => {
    by_hand(() => {
      file_details.make_symlink("../raid/A/finale.mp4", "ssd/C2.MP4")
      file_details.make_symlink("../raid", "ssd/all")
    })

    expect check() == held_up("no copy (C2.MP4: a symbolic link)")
  })
}

test "a card that can't be read in full isn't safe, though every clip that was found is"
    with scenarios {
  on_set(() => {
    write_file("ssd/take 2", "other dance")
    write_file("cards/A/PRIVATE/C3.MP4", "never copied")
    by_hand(() => {
      file_details.chmod("cards/A/PRIVATE", 0)
      file_details.make_symlink("DCIM/C1.MP4", "cards/A/latest")
    })

    expect check() == CommandResult {
      exit_code: 1,
      stdout: """
        A  DO NOT WIPE   2 of 2 clips verified twice, and some of it can't be checked

        A is held up by:
          PRIVATE  can't be checked: access is denied
          latest  can't be checked: a symbolic link

        """,
    }
  })
}

test "no failure of the disk gets a damaged copy accepted, or a part of the card overlooked"
    with scenarios {
  on_set(() => {
    write_file("ssd/A/C2.MP4", "other dancE")
    result = simulate(() => check())
    expect result.exit_code != 0 and not result.stdout.contains("SAFE")
  })
}

test "the card with the least left to compare is listed first" with scenarios {
  files: List<(Str, [u8])> = [
    ("cards/A001/C1.MP4", "the grand finale\n"),
    ("raid/A001/C1.MP4", "the grand finale\n"),
    ("cards/B002/S1.WAV", "song\n"),
    ("raid/B002/S1.WAV", "song\n"),
  ]

  on_machine(files, () => {
    result = run_command("{quickly} --once")
    expect result == CommandResult {
      exit_code: 1,
      stdout: """
        B002  DO NOT WIPE   0 of 1 clip verified twice
        A001  DO NOT WIPE   0 of 1 clip verified twice

        B002 is held up by:
          S1.WAV  raid: verified; ssd: no copy

        A001 is held up by:
          C1.MP4  raid: verified; ssd: no copy

        Warning: ssd can't be read: no such file or folder

        """,
    }
  })
}

test "roots whose names are alike are shown by their paths" with scenarios {
  files: List<(Str, [u8])> = [
    ("cards/A001/take\t1\\2.MP4", "dance\n"),
    ("raid/day1/wide.mp4", "dance\n"),
    ("ssd/day1/notes.txt", "call sheet\n"),
  ]

  on_machine(files, () => {
    result = run_command("--cards cards --backup raid/day1 --backup ssd/day1 --settle 50ms --once")
    expect result == CommandResult {
      exit_code: 1,
      stdout: """
        A001  DO NOT WIPE   0 of 1 clip verified twice

        A001 is held up by:
          take\\x091\\\\2.MP4  raid/day1: verified; ssd/day1: no copy

        Warning: raid/day1 and ssd/day1 are on the same disk

        """,
    }
  })
}
