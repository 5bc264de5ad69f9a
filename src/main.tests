// Helpers for the tests in end_to_end/, which run the real main on a simulated machine.
import codec
import file_details
import io
import sha256
import extra/tui
import server/scenarios {
  CommandResult, HostProcess, becomes_true, main_host, read_file, remove_file, run_command,
  set_disk_fault, start_command, wait, write_file,
}

pub const usual_arguments = "--cards cards --backup raid --backup ssd"
pub const quickly = "{usual_arguments} --settle 50ms"
pub const with_records = "{usual_arguments} --records records --settle 50ms"

// Runs a scene on a machine that has the program, and one disk with these files.
pub fn on_machine(files: [(Str, [u8])] = [], scene: fn()) {
  scenarios.run(main, autostart: false, files: files, scene)
}

// Card A has two clips. The raid has both, one of them renamed, and the ssd has only the first.
pub fn on_set(scene: fn()) {
  files: List<(Str, [u8])> = [
    ("cards/A/DCIM/C1.MP4", "first dance"),
    ("cards/A/DCIM/C2.MP4", "other dance"),
    ("raid/A/C1.MP4", "first dance"),
    ("raid/A/finale.mp4", "other dance"),
    ("ssd/day 1/C1.MP4", "first dance"),
  ]

  on_machine(files, () => {
    main_host().edit_disk(disk => disk.mount("ssd"))
    scene()
  })
}

// Runs a scene from the moment that a running watcher has cleared card A.
pub fn once_cleared(scene: fn(HostProcess)) {
  on_set(() => {
    process = start_command(usual_arguments)
    expect becomes_true(
      5s,
      () => latest(process, "A/DCIM/C2.MP4") == "raid: verified; ssd: no copy",
    )
    expect not process.stdout().contains("SAFE")
    write_file("ssd/take 2", "other dance")
    expect becomes_true(10s, () => is_safe(process))
    scene(process)
  })
}

// Runs a scene from the moment that a running watcher has recorded and cleared card A.
pub fn once_recorded(scene: fn(HostProcess)) {
  on_set(() => {
    process = start_command(with_records)
    wait(1s)
    expect names_in("records").is_empty()
    write_file("ssd/take 2", "other dance")
    expect becomes_true(2s, () => is_safe(process))
    expect read_file("records/A.1.record") == record_of_a()
    expect not process.stdout().contains("can't be saved")
    scene(process)
  })
}

// Does something to the machine's files, as another program would.
pub fn by_hand<T>(action: fn() -> T fails io.Error) -> T {
  main_host().run_function(() => action() catch e { panic("{e}") })
}

pub fn write_files(files: [(Text, Text)]) {
  for (path, contents) in files { write_file(path, contents) }
}

pub fn copied_twice(path: Str, contents: Str) -> List<(Text, Text)> {
  ["cards", "raid", "ssd"].map(top => ("{top}/{path}", copy contents))
}

pub fn move(from: Path, to: Path) { by_hand(() => io.rename(from, to)) }

pub fn make_folders(path: Path) { by_hand(() => io.make_folders(path)) }

pub fn remove_tree(path: Path) { by_hand(() => io.remove_tree(path)) }

pub fn names_in(folder: Path) -> List<Text> { by_hand(() => io.list_names(folder)) }

// A record's line for a clip.
pub fn line_for(path: Str, contents: Str) -> Text {
  "{codec.hex(sha256.sha256(contents))} {contents.size} {path}\n"
}

pub fn record_of_a() -> Text {
  line_for("DCIM/C1.MP4", "first dance") + line_for("DCIM/C2.MP4", "other dance")
}

// What a name in the cards folder can be, in the board's order. A backup drive has no line.
pub table Entry      | line: Str? {
  safe_card          | "SAFE TO WIPE  1 of 1 clip verified twice"
  held_card          | "DO NOT WIPE   0 of 1 clip verified twice"
  copied_file        | "DO NOT WIPE   not a folder, so it isn't checked"
  file_named_as_root | "DO NOT WIPE   not a folder, so it isn't checked"
  pipe               | "DO NOT WIPE   not a folder, so it isn't checked"
  link_to_folder     | "DO NOT WIPE   a symbolic link, so it isn't checked"
  link_to_file       | "DO NOT WIPE   a symbolic link, so it isn't checked"
  link_to_root       | "DO NOT WIPE   a symbolic link, so it isn't checked"
  broken_link        | "DO NOT WIPE   a symbolic link, so it isn't checked"
  empty_card         | "EMPTY         no clips"
  backup_drive       | none
}

pub fn make_entry(path: Path, entry: Entry) {
  match entry {
    :safe_card | :held_card => {
      io.make_folders(path)
      io.save("{path}/clip", if entry is :safe_card { "red" } else { "never copied" })
    }
    :copied_file | :file_named_as_root => io.save(path, "red")
    :pipe => file_details.make_pipe(path, 0x1a4)
    :link_to_folder => file_details.make_symlink("../elsewhere", path)
    :link_to_file => file_details.make_symlink("../elsewhere/clip", path)
    :link_to_root => file_details.make_symlink("../raid", path)
    :broken_link => file_details.make_symlink("nowhere", path)
    :empty_card => io.make_folders(path)
    :backup_drive => io.make_folders("{path}/backups")
  }
}

pub fn check() -> CommandResult { run_command("{usual_arguments} --once") }

// Runs --once on a machine with one disk. The board must be these lines and the warning about that.
pub fn expect_board(arguments: Str, exit_code: u8, lines: Str) {
  stdout = "{lines}\n\nWarning: raid and ssd are on the same disk\n"
  expect run_command("{arguments} --once") == CommandResult { exit_code, stdout }
}

// The journal's latest word on a card or a clip.
pub fn latest(process: HostProcess, subject: Str) -> Text {
  said = process.stdout().lines().filter_map(line => {
    message = try line.cut(' ').1
    copy (try message.strip_prefix("{subject}: "))
  })

  said.last() else ""
}

pub fn is_safe(process: HostProcess) -> Bool { latest(process, "A").starts_with("SAFE TO WIPE") }

pub fn is_kept(process: HostProcess) -> Bool { latest(process, "Record A.1").starts_with("KEPT") }

test "folders that are missing are warned about, and clear nothing" with scenarios {
  on_set(() => {
    expect run_command("--once --cards typo --backup raid --backup gone") == CommandResult {
      exit_code: 1,
      stdout: """
        No cards.

        Warning: gone can't be read: no such file or folder
        Warning: the cards folder can't be read: no such file or folder

        """,
    }
  })
}

test "a root on a drive that isn't plugged in yet is only a warning" with scenarios {
  on_set(() => {
    result = run_command("{usual_arguments} --backup shuttle/monday --once")
    expect result.exit_code == 1
    expect result.stdout.ends_with("Warning: monday can't be read: no such file or folder\n")
  })
}

test "roots that turn out to overlap once their drive is there clear nothing" with scenarios {
  on_set(() => {
    inner = each("shuttle/monday", "shuttle/monday/again")
    process = start_command("--cards cards --backup shuttle/monday --backup {inner}")
    wait(1s)
    for path in ["1", "again/1"] { write_file("shuttle/monday/{path}", "first dance") }
    for path in ["2", "again/2"] { write_file("shuttle/monday/{path}", "other dance") }
    wait(10s)
    expect process.stdout().contains("is within another backup root, so it doesn't count")
    expect not process.stdout().contains("SAFE")
  })
}

test "any folder is picked up when it appears, however much of its path was missing"
    with scenarios {
  on_machine(() => {
    (late, below) = (each(0..3), each("", "/crew", "/crew/monday"))
    [cards, raid, ssd] = ["cards{below}", "raid{below}", "ssd{below}"]
    clips = ["{cards}/A/C1.MP4", "{raid}/C1.MP4", "{ssd}/C1.MP4"]
    for index, clip in clips {
      if index != late { write_file(clip, "dance") }
    }

    process = start_command("--cards {cards} --backup {raid} --backup {ssd}")
    wait(3s)
    expect process.stdout().contains("can't be read: no such file or folder")
    write_file(clips[late], "dance")
    expect becomes_true(5s, () => is_safe(process))
  })
}

test "the journal doesn't call a card empty because another one's name looks like it"
    with scenarios {
  on_set(() => {
    write_file("cards/B\t/C1.MP4", "never copied")
    write_file("cards/B\n/C1.MP4", "")
    remove_file("cards/B\n/C1.MP4")
    process = start_command(usual_arguments)
    wait(1s)
    expect process.stdout().contains(": DO NOT WIPE, 0 of 1 clip verified twice")
    expect process.stdout().count(": EMPTY") == 1
  })
}

test "a copy that's changed or removed loses its credit, and a new one restores it" with scenarios {
  once_cleared(process => {
    if each(true, false) {
      write_file("ssd/take 2", "other dancE")
    } else {
      remove_file("ssd/take 2")
    }

    wait(500ms)
    expect not is_safe(process)
    wait(20s)
    expect latest(process, "A") == "DO NOT WIPE, 1 of 2 clips verified twice"
    write_file("ssd/take 3", "other dance")
    expect becomes_true(10s, () => is_safe(process))
  })
}

test "a drive that hangs withdraws the clearance until it answers" with scenarios {
  once_cleared(process => {
    set_disk_fault(:stalled("ssd"))

    // It's up to 5 s until a sweep runs into the hang, and the board is trusted for 5 s more.
    expect becomes_true(
      11s,
      () => latest(process, "A") == "DO NOT WIPE, can't be confirmed just now",
    )
    set_disk_fault(:ok)
    expect becomes_true(2s, () => is_safe(process))
  })
}

test "a copy that's removed while a drive hangs isn't credited when the drive answers"
    with scenarios {
  once_cleared(process => {
    set_disk_fault(:stalled("ssd"))
    write_file("ssd/note", "x")
    expect becomes_true(11s, () => not is_safe(process))
    remove_file("raid/A/finale.mp4")
    printed = process.stdout().size
    set_disk_fault(:ok)
    wait(10s)
    expect latest(process, "A") == "DO NOT WIPE, 1 of 2 clips verified twice"
    expect not process.stdout()[printed..].contains("SAFE")
  })
}

test "--once doesn't credit a copy that was removed while a drive hung" with scenarios {
  on_set(() => {
    write_file("ssd/take 2", "other dance")
    process = start_command("{usual_arguments} --once --settle 100ms")

    // The hang begins in each of its rounds in turn. It must miss the few milliseconds between the
    // last look at the disks and the printing, when it would be too late to matter.
    wait(20ms + 100ms * each(0..12))
    if process.exit_code() is not none { return }
    set_disk_fault(:stalled("ssd"))
    write_file("ssd/note", "x")
    wait(10s)
    expect process.exit_code() is none
    remove_file("raid/A/finale.mp4")
    wait(10s)
    set_disk_fault(:ok)
    expect process.wait_for_exit(10s) == 1
    expect process.stdout().contains("DCIM/C2.MP4  raid: no copy; ssd: verified")
  })
}

fn frame_of(process: HostProcess) -> tui.Frame {
  var pane = tui.Pane.new(80, 24, 0)
  _ = pane.push(process.terminal_output().bytes)
  pane.frame(0)
}

fn on_screen(process: HostProcess) -> Text { frame_of(process).text() }

test "a terminal shows the live board, and can quit while a drive hangs" with scenarios {
  on_set(() => {
    process = start_command(usual_arguments, has_terminal: true)
    holdup = "A  DCIM/C2.MP4  raid: verified; ssd: no copy"
    expect becomes_true(5s, () => on_screen(process).contains(holdup))
    expect on_screen(process)
      .contains("A  DO NOT WIPE   1 of 2 clips verified twice, 11 B to check")

    write_file("ssd/take 2", "other dance")
    expect becomes_true(5s, () => on_screen(process).contains("A  SAFE TO WIPE"))
    expect not on_screen(process).contains("C2.MP4")

    set_disk_fault(:stalled("ssd"))
    expect becomes_true(11s, () => on_screen(process).contains("can't be confirmed"))
    process.type_text("q")
    expect process.wait_for_exit(1s) == 0
  })
}

table Spot | path: Path    | top: Str {
  clip     | "cards/A/one" | "card"
  extra    | "cards/A/two" | "card"
  raid     | "raid/one"    | "raid"
  renamed  | "raid/take"   | "raid"
  ssd      | "ssd/one"     | "ssd"
}

type Take = red | tan

type Action =
  | save(Spot, Take)
  | overwrite(Spot, Take)
  | remove(Spot)
  | rename(Spot, Spot)
  | link(Spot, Spot)

type Actions = List<(Action, Bool)> where it.size <= 6

// Hard links have the same number.
data ModelFile { number: Int, take_name: Take }

fn perform(action: Action, number: Int, edit model: Map<Spot, ModelFile>) {
  match action {
    :save(spot, contents) => {
      io.save(spot.path, contents.name)
      model[spot] = ModelFile { number, take_name: contents }
    }
    :overwrite(spot, contents) => {
      target = copy (model.get(spot) else return)
      io.open_to_write(spot.path).write_at(0, contents.name)
      for _, edit file in model {
        if file.number == target.number { file.take_name = contents }
      }
    }
    :remove(spot) => {
      io.remove(spot.path)
      model.swap_remove(spot)
    }
    :rename(from, to) => if model.has(from) and not model.has(to) {
      io.rename(from.path, to.path)
      model[to] = model.swap_remove(from) else panic("it's there")
    }
    :link(from, to) => if model.has(from) and not model.has(to) {
      file_details.make_hard_link(from.path, to.path)
      model[to] = model[from]
    }
  }
}

fn should_be_safe(model: Map<Spot, ModelFile>) -> Bool {
  [clips, raid, ssd] = ["card", "raid", "ssd"].map(top => {
    model.filter_map((spot, file) => if spot.top == top { file } else { none })
  }) else panic("there are three")

  not clips.is_empty() and clips.all(clip => raid.any(one => ssd.any(other => {
    [one, other].all(file => file.take_name == clip.take_name and not clips.has(file))
      and one.number != other.number
  })))
}

test "the journal agrees with a model, whatever the assistant does" (actions: Actions)
    with scenarios {
  set_time_limit(120s)
  files: List<(Str, [u8])> = [("cards/A/one", "red"), ("raid/one", "red"), ("ssd/one", "red")]
  on_machine(files, () => {
    var model = Map.of([Spot.clip, :raid, :ssd], spot => {
      (spot, ModelFile { number: -1 - Int(spot), take_name: :red })
    })

    process = start_command("{usual_arguments} --settle 100ms")
    expect becomes_true(5s, () => is_safe(process))
    for index, (action, pauses) in actions {
      by_hand(() => perform(action, index, edit model))
      if pauses or index == actions.size - 1 {
        wait(8s)  // Long enough for a sweep, which is how a new hard link is noticed.
        expect is_safe(process) == should_be_safe(model)
      }
    }
  })
}

test "a terminal shows a loose file among the cards" with scenarios {
  on_set(() => {
    write_file("cards/TOP.braw", "never copied")
    process = start_command(usual_arguments, has_terminal: true)
    line = "TOP.braw  DO NOT WIPE   not a folder, so it isn't checked"
    expect becomes_true(1s, () => on_screen(process).contains(line))
    remove_file("cards/TOP.braw")
    expect becomes_true(500ms, () => not on_screen(process).contains("TOP.braw"))
  })
}

test "no record is KEPT while a drive hangs, and none stops being at risk" with scenarios {
  once_recorded(process => {
    write_file("records/B.1.record", "")
    wait(6s)
    set_disk_fault(:stalled("ssd"))
    expect becomes_true(
      11s,
      () => latest(process, "Record A.1") == "CHECKING, can't be confirmed just now",
    )
    expect latest(process, "Record B.1") == "AT RISK, can't be confirmed just now"
    set_disk_fault(:ok)
    expect becomes_true(2s, () => is_kept(process))
  })
}

test "a terminal shows a record at risk in red, with its clips" with scenarios {
  on_set(() => {
    remove_tree("cards/A")
    write_file("records/A.1.record", record_of_a())
    process = start_command(with_records, has_terminal: true)
    expect becomes_true(
      2s,
      () => on_screen(process)
        .contains("A.1  DCIM/C2.MP4  raid: verified as A/finale.mp4; ssd: no copy"),
    )
    expect on_screen(process).contains("A.1  AT RISK       1 of 2 clips verified twice")
    runs = frame_of(process).runs().join([])
    expect runs.any(run => run.text.trim() == "AT RISK" and run.style.color == :red)
  })
}

test "unplugging a spare drive logs nothing, and holds up no card or record" with scenarios {
  on_set(() => {
    write_file("ssd/take 2", "other dance")
    make_folders("van/monday")
    process = start_command("{with_records} --backup van/monday")
    wait(2s)
    remove_tree("van")
    wait(10s)
    expect process.stderr() == "" and is_safe(process) and is_kept(process)
  })
}

// Whether a take would outlast the wiping of the card, in two different files under the two roots.
fn should_be_kept(model: Map<Spot, ModelFile>, wanted: Take) -> Bool {
  copies = model.filter((_, file) => {
    file.take_name == wanted and not model.any((spot, clip) => spot.top == "card" and clip == file)
  })

  copies.any((first, one) => copies.any((second, other) => {
    first.top == "raid" and second.top == "ssd" and one.number != other.number
  }))
}

test "the records agree with a model, whatever the assistant does" (actions: Actions)
    with scenarios {
  set_time_limit(120s)
  files: List<(Str, [u8])> = [("cards/A/one", "red"), ("raid/one", "red"), ("ssd/one", "red")]
  on_machine(files, () => {
    var model = Map.of([Spot.clip, :raid, :ssd], spot => {
      (spot, ModelFile { number: -1 - Int(spot), take_name: :red })
    })

    process = start_command(with_records)
    expect becomes_true(5s, () => is_safe(process))
    for index, (action, pauses) in actions {
      by_hand(() => perform(action, index, edit model))
      if not pauses and index < actions.size - 1 { continue }

      wait(8s)
      expect is_safe(process) == should_be_safe(model)
      saved = Map.of(
        names_in("records"),
        name => (name, read_file("records/{name}") else panic("it's listed")),
      )
      for name, text in saved {
        takes =
          Take.all.filter(each_take => text.contains(codec.hex(sha256.sha256(each_take.name))))
        status = if takes.all(wanted => should_be_kept(model, wanted)) { "KEPT" } else { "AT RISK" }
        expect latest(process, "Record {name.trim_suffix(".record")}").starts_with(status)
      }

      lines = model.filter_map((spot, file) => {
        line_for(try spot.path.display().strip_prefix("cards/A/"), file.take_name.name)
      })

      expect not is_safe(process) or saved.any((_, text) => lines.all(line => text.contains(line)))
    }
  })
}
