// Helpers for the tests in end_to_end/, which run the real main on a simulated machine.
import codec
import file_details
import io
import sha256
import server/scenarios {
  CommandResult, HostProcess, becomes_true, main_host, read_file, run_command, start_command, wait,
  write_file,
}

pub const usual_arguments = "--cards cards --backup raid --backup ssd"
pub const quickly = "{usual_arguments} --settle 50ms"
pub const with_records = "{usual_arguments} --records records --settle 50ms"

// Runs a scene on a machine that has the program, and one disk with these files.
pub fn on_machine(files: [(Str, [u8])] = [], scene: fn()) {
  scenarios.run(main, autostart: false, files: files, scene)
}

// Card A has two clips. The raid has both, one of them renamed, and the ssd has only the first.
pub fn on_set(scene: fn()) {
  files: List<(Str, [u8])> = [
    ("cards/A/DCIM/C1.MP4", "first dance"),
    ("cards/A/DCIM/C2.MP4", "other dance"),
    ("raid/A/C1.MP4", "first dance"),
    ("raid/A/finale.mp4", "other dance"),
    ("ssd/day 1/C1.MP4", "first dance"),
  ]

  on_machine(files, () => {
    main_host().edit_disk(disk => disk.mount("ssd"))
    scene()
  })
}

// Runs a scene from the moment that a running watcher has cleared card A.
pub fn once_cleared(scene: fn(HostProcess)) {
  on_set(() => {
    process = start_command(usual_arguments)
    expect becomes_true(
      5s,
      () => latest(process, "A/DCIM/C2.MP4") == "raid: verified; ssd: no copy",
    )
    expect not process.stdout().contains("SAFE")
    write_file("ssd/take 2", "other dance")
    expect becomes_true(10s, () => is_safe(process))
    scene(process)
  })
}

// Runs a scene from the moment that a running watcher has recorded and cleared card A.
pub fn once_recorded(scene: fn(HostProcess)) {
  on_set(() => {
    process = start_command(with_records)
    wait(1s)
    expect names_in("records").is_empty()
    write_file("ssd/take 2", "other dance")
    expect becomes_true(2s, () => is_safe(process))
    expect read_file("records/A.1.record") == record_of_a()
    expect not process.stdout().contains("can't be saved")
    scene(process)
  })
}

// Does something to the machine's files, as another program would.
pub fn by_hand<T>(action: fn() -> T fails io.Error) -> T {
  main_host().run_function(() => action() catch e { panic("{e}") })
}

pub fn write_files(files: [(Text, Text)]) {
  for (path, contents) in files { write_file(path, contents) }
}

pub fn copied_twice(path: Str, contents: Str) -> List<(Text, Text)> {
  ["cards", "raid", "ssd"].map(top => ("{top}/{path}", copy contents))
}

pub fn move(from: Path, to: Path) { by_hand(() => io.rename(from, to)) }

pub fn make_folders(path: Path) { by_hand(() => io.make_folders(path)) }

pub fn remove_tree(path: Path) { by_hand(() => io.remove_tree(path)) }

pub fn names_in(folder: Path) -> List<Text> { by_hand(() => io.list_names(folder)) }

// A record's line for a clip.
pub fn line_for(path: Str, contents: Str) -> Text {
  "{codec.hex(sha256.sha256(contents))} {contents.size} {path}\n"
}

pub fn record_of_a() -> Text {
  line_for("DCIM/C1.MP4", "first dance") + line_for("DCIM/C2.MP4", "other dance")
}

// What a name in the cards folder can be, in the board's order. A backup drive has no line.
pub table Entry      | line: Str? {
  safe_card          | "SAFE TO WIPE  1 of 1 clip verified twice"
  held_card          | "DO NOT WIPE   0 of 1 clip verified twice"
  copied_file        | "DO NOT WIPE   not a folder, so it isn't checked"
  file_named_as_root | "DO NOT WIPE   not a folder, so it isn't checked"
  pipe               | "DO NOT WIPE   not a folder, so it isn't checked"
  link_to_folder     | "DO NOT WIPE   a symbolic link, so it isn't checked"
  link_to_file       | "DO NOT WIPE   a symbolic link, so it isn't checked"
  link_to_root       | "DO NOT WIPE   a symbolic link, so it isn't checked"
  broken_link        | "DO NOT WIPE   a symbolic link, so it isn't checked"
  empty_card         | "EMPTY         no clips"
  backup_drive       | none
}

pub fn make_entry(path: Path, entry: Entry) {
  match entry {
    :safe_card | :held_card => {
      io.make_folders(path)
      io.save("{path}/clip", if entry is :safe_card { "red" } else { "never copied" })
    }
    :copied_file | :file_named_as_root => io.save(path, "red")
    :pipe => file_details.make_pipe(path, 0x1a4)
    :link_to_folder => file_details.make_symlink("../elsewhere", path)
    :link_to_file => file_details.make_symlink("../elsewhere/clip", path)
    :link_to_root => file_details.make_symlink("../raid", path)
    :broken_link => file_details.make_symlink("nowhere", path)
    :empty_card => io.make_folders(path)
    :backup_drive => io.make_folders("{path}/backups")
  }
}

pub fn check() -> CommandResult { run_command("{usual_arguments} --once") }

// Runs --once on a machine with one disk. The board must be these lines and the warning about that.
pub fn expect_board(arguments: Str, exit_code: u8, lines: Str) {
  stdout = "{lines}\n\nWarning: raid and ssd are on the same disk\n"
  expect run_command("{arguments} --once") == CommandResult { exit_code, stdout }
}

// The journal's latest word on a card or a clip.
pub fn latest(process: HostProcess, subject: Str) -> Text {
  said = process.stdout().lines().filter_map(line => {
    message = try line.cut(' ').1
    copy (try message.strip_prefix("{subject}: "))
  })

  said.last() else ""
}

pub fn is_safe(process: HostProcess) -> Bool { latest(process, "A").starts_with("SAFE TO WIPE") }

pub fn is_kept(process: HostProcess) -> Bool { latest(process, "Record A.1").starts_with("KEPT") }
