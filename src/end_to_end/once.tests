// What --once waits for, and its exit code.
import server/scenarios { CommandResult, HostProcess, remove_file, start_command, wait, write_file }
import /src/main {
  check, expect_board, make_folders, on_machine, on_set, usual_arguments, write_files,
}

test "--once exits with 0 only if every card is safe" with scenarios {
  on_set(() => {
    write_file("ssd/take 2", "other dance")
    name = each("0", "B")  // One comes before A, and one after.
    write_file("cards/{name}/C1.MP4", "never copied")
    expect check() == CommandResult {
      exit_code: 1,
      stdout: """
        A  SAFE TO WIPE  2 of 2 clips verified twice
        {name}  DO NOT WIPE   0 of 1 clip verified twice

        {name} is held up by:
          C1.MP4  raid: no copy; ssd: no copy

        """,
    }

    remove_file("cards/{name}/C1.MP4")
    expect check() == CommandResult {
      exit_code: 1,
      stdout: "A  SAFE TO WIPE  2 of 2 clips verified twice\n{name}  EMPTY         no clips\n",
    }

    write_file("cards/{name}/C1.MP4", "first dance")
    expect check().exit_code == 0
  })
}

test "--once lets the copies that were there before it settle, and checks them" with scenarios {
  on_machine(() => {
    var files: List<(Text, Text)> = [
      ("cards/A001/0001.dng", "frame A1\n"),
      ("raid/A001/0001.dng", "frame A1\n"),
    ]
    for frame in 1..=3 {
      files.push(("cards/B002/100{frame}.dng", "frame B{frame}\n"))
    }

    for frame in 1..=2 { files.push(("ssd/B002/100{frame}.dng", "frame B{frame}\n")) }
    write_files(files)
    expect_board("{usual_arguments} --only A001", 1, """
      A001  DO NOT WIPE   0 of 1 clip verified twice
      B002  DO NOT WIPE   not named, so it isn't checked

      A001 is held up by:
        0001.dng  raid: verified; ssd: no copy
      """)

    write_file("ssd/Song 3/opening.dng", "frame A1\n")
    expect_board("{usual_arguments} --only A001", 0, """
      A001  SAFE TO WIPE  1 of 1 clip verified twice
      B002  DO NOT WIPE   not named, so it isn't checked
      """)
  })
}

test "--once doesn't wait for another card's frames to be copied" with scenarios {
  set_time_limit(120s)
  on_machine(() => {
    for top in ["cards", "raid"] { write_file("{top}/A001/0001.dng", "frame 0001") }
    for frame in 1000..1150 { write_file("cards/B002/{frame}.dng", "frame {frame}") }
    make_folders("ssd")
    var process: HostProcess? = none
    more = each("--only A001", "")
    for frame in 1000..1150 {
      write_file("ssd/B002/{frame}.dng", "frame {frame}")
      wait(40ms)
      if frame == 1010 { process = start_command("{usual_arguments} --once {more}") }
    }

    expect process?.exit_code() == 1
  })
}
