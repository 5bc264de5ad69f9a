// Command lines that are refused.
import server/scenarios { read_file, run_command, start_command, wait, write_file }
import /src/main {
  copied_twice, expect_board, line_for, names_in, on_machine, on_set, quickly, with_records,
  write_files,
}

// What can be added to a command line that's right. None of it changes card A's verdict.
table Extra     | option: Str | words: Str {
  same_cards    | "--cards"   | "--cards cards"
  other_cards   | "--cards"   | "--cards=other"
  records       | "--records" | "--records day1"
  other_records | "--records" | "--records=day2"
  backup        | "--backup"  | "--backup van"
  settle        | "--settle"  | "--settle 60ms"
  once          | "--once"    | "--once"
  only          | "--only"    | "--only=--cards --only A --once"
}

type Extras = List<Extra> where it.size <= 3

test "a command line that could never give two separate copies is refused" with scenarios {
  on_set(() => {
    for more in [
      "",
      "--backup raid/",
      "--backup raid/A",
      "--backup .",
      "--backup ssd --settle 0s",
    ] {
      result = run_command("--cards cards --backup raid {more}")
      expect result.exit_code == 2 and result.stdout == ""
    }
  })
}

test "a root within another is refused, with the reason" with scenarios {
  on_machine(() => {
    for top in ["cards", "raid"] { write_file("{top}/A001/C1.MP4", "the grand finale\n") }
    result = run_command("--cards cards --backup raid --backup raid/A001 --settle 50ms --once")
    expect result.exit_code == 2 and result.stdout == "" and result.stderr.contains("within")
  })
}

test "--only is refused without --once, before anything is made" with scenarios {
  on_set(() => {
    result = run_command("{with_records} --only A")
    expect result.exit_code == 2 and result.stdout == ""
    expect result.stderr.contains("--only needs --once") and not names_in(".").has("records")
  })
}

test "a second --cards is refused, even for the same folder" with scenarios {
  on_machine(() => {
    write_files(copied_twice("A001/C0001.MP4", "dance\n"))
    write_file("other/B002/C0001.MP4", "chorus\n")
    for arguments in ["--cards other {quickly} --once", "{quickly} --once --cards cards"] {
      result = run_command(arguments)
      expect result.exit_code == 2 and result.stdout == "" and result.stderr.contains("--cards")
    }
  })
}

test "a second --records is refused, and makes nothing" with scenarios {
  on_machine(() => {
    write_files(copied_twice("A001/C0001.MP4", "dance\n"))
    finale = line_for("C0001.MP4", "the finale\n")
    write_file("day1/Z009.1.record", finale)
    write_file("raid/finale.mp4", "the finale\n")
    result = run_command("{quickly} --records day1 --records day2 --once")
    expect result.exit_code == 2 and result.stdout == "" and result.stderr.contains("--records")
    expect not names_in(".").has("day2") and names_in("day1") == ["Z009.1.record"]
    expect read_file("day1/Z009.1.record") == finale

    expect_board("{quickly} --records day1 --only A001 --only Z009", 3, """
      A001  SAFE TO WIPE  1 of 1 clip verified twice
      Z009  DO NOT WIPE   no such card

      Records:
      Z009.1  AT RISK       0 of 1 clip verified twice
      A001.1  KEPT          1 of 1 clip verified twice

      Z009.1 is short of copies:
        C0001.MP4  raid: verified as finale.mp4; ssd: no copy
      """)
  })
}

test "a command line is refused just when a folder that it names would be ignored" (
  before: Extras,
  after: Extras,
) with scenarios {
  set_time_limit(120s)
  extras = before + after
  if extras.count(extra => extra is :backup) > 1 { return }  // Those roots would overlap.
  on_set(() => {
    write_file("ssd/take 2", "other dance")
    folders = names_in(".")
    words = before.map(extra => extra.words) + [quickly] + after.map(extra => extra.words)
    process = start_command(words.join(" "))
    wait(2s)

    options = extras.map(extra => extra.option) + ["--cards"]
    repeated =
      ["--cards", "--records"].filter(option => options.count(given => given == option) > 1)
    if repeated.is_empty() {
      expect process.stdout().contains("SAFE TO WIPE") and process.exit_code() != 2
    } else {
      expect process.exit_code() == 2 and process.stdout() == "" and names_in(".") == folders
      expect repeated.any(option => process.stderr().contains(option))
    }
  })
}
