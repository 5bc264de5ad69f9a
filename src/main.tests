// These tests run the real main on a simulated machine.
import file_details
import server/scenarios { CommandResult, main_host, run_command, write_file }

const usual_arguments = "--cards cards --backup raid --backup ssd"

// Card A has two clips. The raid has both, one of them renamed, and the ssd has only the first.
fn on_set(scene: fn()) {
  files: List<(Str, [u8])> = [
    ("cards/A/DCIM/C1.MP4", "first dance"),
    ("cards/A/DCIM/C2.MP4", "other dance"),
    ("raid/A/C1.MP4", "first dance"),
    ("raid/A/finale.mp4", "other dance"),
    ("ssd/day 1/C1.MP4", "first dance"),
  ]

  scenarios.run(main, autostart: false, files: files, () => {
    main_host().edit_disk(disk => disk.mount("ssd"))
    scene()
  })
}

fn check() -> CommandResult { run_command(usual_arguments) }

fn held_up(reason: Str) -> CommandResult {
  stdout = """
    A  DO NOT WIPE   1 of 2 clips verified twice

    A is held up by:
      DCIM/C2.MP4  raid: verified; ssd: {reason}

    """

  CommandResult { exit_code: 1, stdout }
}

test "a card is cleared when its last copy is there, whatever that's named" with scenarios {
  on_set(() => {
    expect check() == held_up("no copy")
    write_file("ssd/take 2", "other dance")
    expect check() == CommandResult { stdout: "A  SAFE TO WIPE  2 of 2 clips verified twice\n" }
  })
}

test "a damaged or unfinished copy is named" with scenarios {
  on_set(() => {
    write_file("ssd/C2.MP4", "other dancE")
    expect check() == held_up("C2.MP4 differs")
    write_file("ssd/C2.MP4", "other")
    expect check() == held_up("C2.MP4 is too short")
  })
}

test "a symbolic link isn't a copy" with scenarios {
  on_set(() => {
    main_host().run_function(() => {
      file_details.make_symlink("../raid/A/finale.mp4", "ssd/C2.MP4") catch e { panic("{e}") }
      file_details.make_symlink("../raid", "ssd/all") catch e { panic("{e}") }
    })

    expect check() == held_up("C2.MP4: a symbolic link")
  })
}

test "folders that are missing are warned about, and clear nothing" with scenarios {
  on_set(() => {
    expect run_command("--cards typo --backup raid --backup gone") == CommandResult {
      exit_code: 1,
      stdout: """
        No cards.

        Warning: gone can't be read: no such file or folder
        Warning: the cards folder can't be read: no such file or folder

        """,
    }
  })
}

test "a command line that could never give two separate copies is refused" with scenarios {
  on_set(() => {
    for more in [
      "",
      "--backup raid/",
      "--backup raid/A",
      "--backup .",
      "--backup ssd --settle 0s",
    ] {
      result = run_command("--cards cards --backup raid {more}")
      expect result.exit_code == 2 and result.stdout == ""
    }
  })
}
