// Helpers for the tests in end_to_end/, which run the real main on a simulated machine.
import codec
import file_details
import io
import sha256
import extra/tui
import server/scenarios {
  CommandResult, HostProcess, becomes_true, main_host, read_file, remove_file, run_command,
  set_disk_fault, start_command, wait, write_file,
}

pub const usual_arguments = "--cards cards --backup raid --backup ssd"
pub const quickly = "{usual_arguments} --settle 50ms"
pub const with_records = "{usual_arguments} --records records --settle 50ms"

// Runs a scene on a machine that has the program, and one disk with these files.
pub fn on_machine(files: [(Str, [u8])] = [], scene: fn()) {
  scenarios.run(main, autostart: false, files: files, scene)
}

// Card A has two clips. The raid has both, one of them renamed, and the ssd has only the first.
pub fn on_set(scene: fn()) {
  files: List<(Str, [u8])> = [
    ("cards/A/DCIM/C1.MP4", "first dance"),
    ("cards/A/DCIM/C2.MP4", "other dance"),
    ("raid/A/C1.MP4", "first dance"),
    ("raid/A/finale.mp4", "other dance"),
    ("ssd/day 1/C1.MP4", "first dance"),
  ]

  on_machine(files, () => {
    main_host().edit_disk(disk => disk.mount("ssd"))
    scene()
  })
}

// Runs a scene from the moment that a running watcher has cleared card A.
pub fn once_cleared(scene: fn(HostProcess)) {
  on_set(() => {
    process = start_command(usual_arguments)
    expect becomes_true(
      5s,
      () => latest(process, "A/DCIM/C2.MP4") == "raid: verified; ssd: no copy",
    )
    expect not process.stdout().contains("SAFE")
    write_file("ssd/take 2", "other dance")
    expect becomes_true(10s, () => is_safe(process))
    scene(process)
  })
}

// Runs a scene from the moment that a running watcher has recorded and cleared card A.
pub fn once_recorded(scene: fn(HostProcess)) {
  on_set(() => {
    process = start_command(with_records)
    wait(1s)
    expect names_in("records").is_empty()
    write_file("ssd/take 2", "other dance")
    expect becomes_true(2s, () => is_safe(process))
    expect read_file("records/A.1.record") == record_of_a()
    expect not process.stdout().contains("can't be saved")
    scene(process)
  })
}

// Does something to the machine's files, as another program would.
pub fn by_hand<T>(action: fn() -> T fails io.Error) -> T {
  main_host().run_function(() => action() catch e { panic("{e}") })
}

pub fn write_files(files: [(Text, Text)]) {
  for (path, contents) in files { write_file(path, contents) }
}

pub fn copied_twice(path: Str, contents: Str) -> List<(Text, Text)> {
  ["cards", "raid", "ssd"].map(top => ("{top}/{path}", copy contents))
}

pub fn move(from: Path, to: Path) { by_hand(() => io.rename(from, to)) }

pub fn make_folders(path: Path) { by_hand(() => io.make_folders(path)) }

pub fn remove_tree(path: Path) { by_hand(() => io.remove_tree(path)) }

pub fn names_in(folder: Path) -> List<Text> { by_hand(() => io.list_names(folder)) }

// A record's line for a clip.
pub fn line_for(path: Str, contents: Str) -> Text {
  "{codec.hex(sha256.sha256(contents))} {contents.size} {path}\n"
}

pub fn record_of_a() -> Text {
  line_for("DCIM/C1.MP4", "first dance") + line_for("DCIM/C2.MP4", "other dance")
}

// What a name in the cards folder can be, in the board's order. A backup drive has no line.
pub table Entry      | line: Str? {
  safe_card          | "SAFE TO WIPE  1 of 1 clip verified twice"
  held_card          | "DO NOT WIPE   0 of 1 clip verified twice"
  copied_file        | "DO NOT WIPE   not a folder, so it isn't checked"
  file_named_as_root | "DO NOT WIPE   not a folder, so it isn't checked"
  pipe               | "DO NOT WIPE   not a folder, so it isn't checked"
  link_to_folder     | "DO NOT WIPE   a symbolic link, so it isn't checked"
  link_to_file       | "DO NOT WIPE   a symbolic link, so it isn't checked"
  link_to_root       | "DO NOT WIPE   a symbolic link, so it isn't checked"
  broken_link        | "DO NOT WIPE   a symbolic link, so it isn't checked"
  empty_card         | "EMPTY         no clips"
  backup_drive       | none
}

pub fn make_entry(path: Path, entry: Entry) {
  match entry {
    :safe_card | :held_card => {
      io.make_folders(path)
      io.save("{path}/clip", if entry is :safe_card { "red" } else { "never copied" })
    }
    :copied_file | :file_named_as_root => io.save(path, "red")
    :pipe => file_details.make_pipe(path, 0x1a4)
    :link_to_folder => file_details.make_symlink("../elsewhere", path)
    :link_to_file => file_details.make_symlink("../elsewhere/clip", path)
    :link_to_root => file_details.make_symlink("../raid", path)
    :broken_link => file_details.make_symlink("nowhere", path)
    :empty_card => io.make_folders(path)
    :backup_drive => io.make_folders("{path}/backups")
  }
}

pub fn check() -> CommandResult { run_command("{usual_arguments} --once") }

// Runs --once on a machine with one disk. The board must be these lines and the warning about that.
pub fn expect_board(arguments: Str, exit_code: u8, lines: Str) {
  stdout = "{lines}\n\nWarning: raid and ssd are on the same disk\n"
  expect run_command("{arguments} --once") == CommandResult { exit_code, stdout }
}

// The journal's latest word on a card or a clip.
pub fn latest(process: HostProcess, subject: Str) -> Text {
  said = process.stdout().lines().filter_map(line => {
    message = try line.cut(' ').1
    copy (try message.strip_prefix("{subject}: "))
  })

  said.last() else ""
}

pub fn is_safe(process: HostProcess) -> Bool { latest(process, "A").starts_with("SAFE TO WIPE") }

pub fn is_kept(process: HostProcess) -> Bool { latest(process, "Record A.1").starts_with("KEPT") }

test "folders that are missing are warned about, and clear nothing" with scenarios {
  on_set(() => {
    expect run_command("--once --cards typo --backup raid --backup gone") == CommandResult {
      exit_code: 1,
      stdout: """
        No cards.

        Warning: gone can't be read: no such file or folder
        Warning: the cards folder can't be read: no such file or folder

        """,
    }
  })
}

test "a root on a drive that isn't plugged in yet is only a warning" with scenarios {
  on_set(() => {
    result = run_command("{usual_arguments} --backup shuttle/monday --once")
    expect result.exit_code == 1
    expect result.stdout.ends_with("Warning: monday can't be read: no such file or folder\n")
  })
}

test "roots that turn out to overlap once their drive is there clear nothing" with scenarios {
  on_set(() => {
    inner = each("shuttle/monday", "shuttle/monday/again")
    process = start_command("--cards cards --backup shuttle/monday --backup {inner}")
    wait(1s)
    for path in ["1", "again/1"] { write_file("shuttle/monday/{path}", "first dance") }
    for path in ["2", "again/2"] { write_file("shuttle/monday/{path}", "other dance") }
    wait(10s)
    expect process.stdout().contains("is within another backup root, so it doesn't count")
    expect not process.stdout().contains("SAFE")
  })
}

test "any folder is picked up when it appears, however much of its path was missing"
    with scenarios {
  on_machine(() => {
    (late, below) = (each(0..3), each("", "/crew", "/crew/monday"))
    [cards, raid, ssd] = ["cards{below}", "raid{below}", "ssd{below}"]
    clips = ["{cards}/A/C1.MP4", "{raid}/C1.MP4", "{ssd}/C1.MP4"]
    for index, clip in clips {
      if index != late { write_file(clip, "dance") }
    }

    process = start_command("--cards {cards} --backup {raid} --backup {ssd}")
    wait(3s)
    expect process.stdout().contains("can't be read: no such file or folder")
    write_file(clips[late], "dance")
    expect becomes_true(5s, () => is_safe(process))
  })
}

test "the journal doesn't call a card empty because another one's name looks like it"
    with scenarios {
  on_set(() => {
    write_file("cards/B\t/C1.MP4", "never copied")
    write_file("cards/B\n/C1.MP4", "")
    remove_file("cards/B\n/C1.MP4")
    process = start_command(usual_arguments)
    wait(1s)
    expect process.stdout().contains(": DO NOT WIPE, 0 of 1 clip verified twice")
    expect process.stdout().count(": EMPTY") == 1
  })
}

test "a copy that's changed or removed loses its credit, and a new one restores it" with scenarios {
  once_cleared(process => {
    if each(true, false) {
      write_file("ssd/take 2", "other dancE")
    } else {
      remove_file("ssd/take 2")
    }

    wait(500ms)
    expect not is_safe(process)
    wait(20s)
    expect latest(process, "A") == "DO NOT WIPE, 1 of 2 clips verified twice"
    write_file("ssd/take 3", "other dance")
    expect becomes_true(10s, () => is_safe(process))
  })
}

test "a drive that hangs withdraws the clearance until it answers" with scenarios {
  once_cleared(process => {
    set_disk_fault(:stalled("ssd"))

    // It's up to 5 s until a sweep runs into the hang, and the board is trusted for 5 s more.
    expect becomes_true(
      11s,
      () => latest(process, "A") == "DO NOT WIPE, can't be confirmed just now",
    )
    set_disk_fault(:ok)
    expect becomes_true(2s, () => is_safe(process))
  })
}

test "a copy that's removed while a drive hangs isn't credited when the drive answers"
    with scenarios {
  once_cleared(process => {
    set_disk_fault(:stalled("ssd"))
    write_file("ssd/note", "x")
    expect becomes_true(11s, () => not is_safe(process))
    remove_file("raid/A/finale.mp4")
    printed = process.stdout().size
    set_disk_fault(:ok)
    wait(10s)
    expect latest(process, "A") == "DO NOT WIPE, 1 of 2 clips verified twice"
    expect not process.stdout()[printed..].contains("SAFE")
  })
}

test "--once doesn't credit a copy that was removed while a drive hung" with scenarios {
  on_set(() => {
    write_file("ssd/take 2", "other dance")
    process = start_command("{usual_arguments} --once --settle 100ms")

    // The hang begins in each of its rounds in turn. It must miss the few milliseconds between the
    // last look at the disks and the printing, when it would be too late to matter.
    wait(20ms + 100ms * each(0..12))
    if process.exit_code() is not none { return }
    set_disk_fault(:stalled("ssd"))
    write_file("ssd/note", "x")
    wait(10s)
    expect process.exit_code() is none
    remove_file("raid/A/finale.mp4")
    wait(10s)
    set_disk_fault(:ok)
    expect process.wait_for_exit(10s) == 1
    expect process.stdout().contains("DCIM/C2.MP4  raid: no copy; ssd: verified")
  })
}

fn frame_of(process: HostProcess) -> tui.Frame {
  var pane = tui.Pane.new(80, 24, 0)
  _ = pane.push(process.terminal_output().bytes)
  pane.frame(0)
}

fn on_screen(process: HostProcess) -> Text { frame_of(process).text() }

test "a terminal shows the live board, and can quit while a drive hangs" with scenarios {
  on_set(() => {
    process = start_command(usual_arguments, has_terminal: true)
    holdup = "A  DCIM/C2.MP4  raid: verified; ssd: no copy"
    expect becomes_true(5s, () => on_screen(process).contains(holdup))
    expect on_screen(process)
      .contains("A  DO NOT WIPE   1 of 2 clips verified twice, 11 B to check")

    write_file("ssd/take 2", "other dance")
    expect becomes_true(5s, () => on_screen(process).contains("A  SAFE TO WIPE"))
    expect not on_screen(process).contains("C2.MP4")

    set_disk_fault(:stalled("ssd"))
    expect becomes_true(11s, () => on_screen(process).contains("can't be confirmed"))
    process.type_text("q")
    expect process.wait_for_exit(1s) == 0
  })
}

table Spot | path: Path    | top: Str {
  clip     | "cards/A/one" | "card"
  extra    | "cards/A/two" | "card"
  raid     | "raid/one"    | "raid"
  renamed  | "raid/take"   | "raid"
  ssd      | "ssd/one"     | "ssd"
}

type Take = red | tan

type Action =
  | save(Spot, Take)
  | overwrite(Spot, Take)
  | remove(Spot)
  | rename(Spot, Spot)
  | link(Spot, Spot)

type Actions = List<(Action, Bool)> where it.size <= 6

// Hard links have the same number.
data ModelFile { number: Int, take_name: Take }

fn perform(action: Action, number: Int, edit model: Map<Spot, ModelFile>) {
  match action {
    :save(spot, contents) => {
      io.save(spot.path, contents.name)
      model[spot] = ModelFile { number, take_name: contents }
    }
    :overwrite(spot, contents) => {
      target = copy (model.get(spot) else return)
      io.open_to_write(spot.path).write_at(0, contents.name)
      for _, edit file in model {
        if file.number == target.number { file.take_name = contents }
      }
    }
    :remove(spot) => {
      io.remove(spot.path)
      model.swap_remove(spot)
    }
    :rename(from, to) => if model.has(from) and not model.has(to) {
      io.rename(from.path, to.path)
      model[to] = model.swap_remove(from) else panic("it's there")
    }
    :link(from, to) => if model.has(from) and not model.has(to) {
      file_details.make_hard_link(from.path, to.path)
      model[to] = model[from]
    }
  }
}

fn should_be_safe(model: Map<Spot, ModelFile>) -> Bool {
  [clips, raid, ssd] = ["card", "raid", "ssd"].map(top => {
    model.filter_map((spot, file) => if spot.top == top { file } else { none })
  }) else panic("there are three")

  not clips.is_empty() and clips.all(clip => raid.any(one => ssd.any(other => {
    [one, other].all(file => file.take_name == clip.take_name and not clips.has(file))
      and one.number != other.number
  })))
}

test "the journal agrees with a model, whatever the assistant does" (actions: Actions)
    with scenarios {
  set_time_limit(120s)
  files: List<(Str, [u8])> = [("cards/A/one", "red"), ("raid/one", "red"), ("ssd/one", "red")]
  on_machine(files, () => {
    var model = Map.of([Spot.clip, :raid, :ssd], spot => {
      (spot, ModelFile { number: -1 - Int(spot), take_name: :red })
    })

    process = start_command("{usual_arguments} --settle 100ms")
    expect becomes_true(5s, () => is_safe(process))
    for index, (action, pauses) in actions {
      by_hand(() => perform(action, index, edit model))
      if pauses or index == actions.size - 1 {
        wait(8s)  // Long enough for a sweep, which is how a new hard link is noticed.
        expect is_safe(process) == should_be_safe(model)
      }
    }
  })
}

test "a copy that was deleted into the trash doesn't clear its card" with scenarios {
  files: List<(Text, Text)> = [
    ("cards/A001/C0001.MP4", "dance\n"),
    ("raid/A001/C0001.MP4", "dance\n"),
    ("ssd/.Trash-1000/files/A001/C0001.MP4", "dance\n"),
  ]

  on_machine(() => {
    write_files(files)
    expect_board(quickly, 1, """
      A001  DO NOT WIPE   0 of 1 clip verified twice

      A001 is held up by:
        C0001.MP4  raid: verified; ssd: no copy
      """)
  })
}

// Card A001 has a clip for each of these folders of the ssd, with a copy there and one on the raid.
fn takes_in(folders: [Str]) -> List<(Text, Text)> {
  var files = List<(Text, Text)>()
  for index, folder in folders {
    number = index + 1
    for name in [
      "cards/A001/C{number}.MP4",
      "raid/A001/C{number}.MP4",
      "ssd/{folder}/C{number}.MP4",
    ] {
      files.push((name, "take {number}\n"))
    }
  }

  files
}

test "no kind of trash holds a copy" with scenarios {
  files = takes_in([
    ".Trash/1000/files", ".Trash-0/files", ".Trashes/501", "$RECYCLE.BIN/S-1-5", "#recycle",
    ".local/share/Trash/files", "A001",
  ])

  on_machine(() => {
    write_files(files)
    expect_board(quickly, 1, """
      A001  DO NOT WIPE   1 of 7 clips verified twice

      A001 is held up by:
        C1.MP4  raid: verified; ssd: no copy
        C2.MP4  raid: verified; ssd: no copy
        C3.MP4  raid: verified; ssd: no copy
        C4.MP4  raid: verified; ssd: no copy
        C5.MP4  raid: verified; ssd: no copy
        C6.MP4  raid: verified; ssd: no copy
      """)
  })
}

test "a copy counts in a folder that only looks like a trash, even with another in the trash"
    with scenarios {
  var files = takes_in([".Trash-", ".Trash-1000-old", "Trash", ".local/share/Trash scene"])
  files.push(("ssd/.Trash-1000/files/C1.MP4", "take 1\n"))
  on_machine(() => {
    write_files(files)
    expect_board(quickly, 0, "A001  SAFE TO WIPE  4 of 4 clips verified twice")
  })
}

test "a card's own trash holds clips, and their copies count" with scenarios {
  var files: List<(Text, Text)> = [("cards/B002/.Trashes/501/old.MP4", "never copied\n")]
  for top in ["cards", "raid", "ssd"] {
    files.push(("{top}/A001/C1.MP4", "take 1\n"))
    files.push(("{top}/A001/.Trashes/501/old.MP4", "old take\n"))
    files.push(("{top}/B002/C1.MP4", "song\n"))
  }

  on_machine(() => {
    write_files(files)
    expect_board(quickly, 1, """
      A001  SAFE TO WIPE  2 of 2 clips verified twice
      B002  DO NOT WIPE   1 of 2 clips verified twice

      B002 is held up by:
        .Trashes/501/old.MP4  raid: no copy; ssd: no copy
      """)
  })
}

test "a root's trash holds no copy for another root that turns out to be around it" with scenarios {
  on_set(() => {
    roots = "--backup raid --backup shuttle/monday --backup shuttle/monday/ssd"
    process = start_command("--cards cards {roots}")
    wait(1s)
    write_file("shuttle/monday/ssd/C1.MP4", "first dance")
    write_file("shuttle/monday/ssd/.Trash-1000/files/C2.MP4", "other dance")
    wait(10s)
    expect latest(process, "A") == "DO NOT WIPE, 1 of 2 clips verified twice"
  })
}

test "a copy loses its credit as it's moved to a new trash, and regains it when it's moved back"
    with scenarios {
  once_cleared(process => {
    moved: Path = each("ssd/day 1", "ssd/day 1/C1.MP4")
    make_folders("ssd/.Trash-1000/files")
    move(moved, "ssd/.Trash-1000/files/deleted")
    wait(500ms)
    expect not is_safe(process)
    wait(20s)
    expect latest(process, "A") == "DO NOT WIPE, 1 of 2 clips verified twice"
    expect latest(process, "A/DCIM/C1.MP4") == "raid: verified; ssd: no copy"
    move("ssd/.Trash-1000/files/deleted", moved)
    expect becomes_true(10s, () => is_safe(process))
  })
}

table Location | folder: Str            | is_trash: Bool {
  plain        | "A"                    | false
  from_card    | "A/.Trashes/501"       | false
  lookalike    | ".Trash-1000-old"      | false
  shared_trash | ".Trash/1000/files/A"  | true
  user_trash   | ".Trash-1000/files/A"  | true
  mac_trash    | ".Trashes/501"         | true
  recycle_bin  | "$RECYCLE.BIN/S-1-5"   | true
  nas_trash    | "#recycle/A"           | true
  home_trash   | ".local/share/Trash/A" | true
}

// Each could be taken for a copy of card A's second clip. The hard link is to the first one's copy,
// which has to keep its credit.
type Item = good | renamed | damaged | cut_short | symbolic_link | hard_link

type Items = List<(Location, Item)> where it.size <= 4

fn put_on_ssd(folder: Str, item: Item) {
  by_hand(() => {
    ssd = io.Folder.open_to_edit("ssd")
    ssd.make_folders(folder)
    path = Path.inside("ssd", "{folder}/{if item is :renamed { "take 2" } else { "C2.MP4" }}")
      else panic("it's below the root")
    match item {
      :good | :renamed => io.save(path, "other dance")
      :damaged => io.save(path, "other dancE")
      :cut_short => io.save(path, "other")
      :symbolic_link => file_details.make_symlink("elsewhere", path)
      :hard_link => file_details.make_hard_link("ssd/day 1/C1.MP4", path)
    }
  })
}

fn check_with(items: [(Location, Item)]) -> CommandResult {
  var result = CommandResult {}
  on_set(() => {
    for (location, item) in items {
      wait(2s)  // A reason names the newest of several files, so no two may have the same time.
      put_on_ssd(location.folder, item)
    }

    result = check()
  })

  result
}

test "the board is what it would be with nothing in the trash" (drawn: Items) with scenarios {
  set_time_limit(120s)
  items = Map.of_pairs(drawn).map((location, item) => (location, item))
  (deleted, kept) =
    (items.filter(pair => pair.0.is_trash), items.filter(pair => not pair.0.is_trash))
  without_trash = check_with(kept)
  expect (without_trash.exit_code == 0) == kept.any(pair => pair.1 is :good | :renamed)

  // The trash is filled first, since linking a file makes it newer under all of its names.
  expect check_with(deleted + kept) == without_trash
}

test "a loose file beside safe cards is on the board, and keeps the exit code at 1" with scenarios {
  var files: List<(Text, Text)> = [("cards/TOP.braw", "never copied\n")]
  for top in ["cards", "raid", "ssd"] {
    files.push(("{top}/DCIM/C1.MP4", "take 1\n"))
    files.push(("{top}/PRIVATE/C1.XML", "<clip/>\n"))
  }

  on_machine(() => {
    write_files(files)
    expect_board(quickly, 1, """
      DCIM      SAFE TO WIPE  1 of 1 clip verified twice
      PRIVATE   SAFE TO WIPE  1 of 1 clip verified twice
      TOP.braw  DO NOT WIPE   not a folder, so it isn't checked
      """)
  })
}

test "loose files follow the cards that are held up, even if they're hidden or have copies"
    with scenarios {
  var files: List<(Text, Text)> = [
    ("cards/.note", ""),
    ("cards/B002/C1.MP4", "song\n"),
    ("raid/B002/C1.MP4", "song\n"),
  ]
  for top in ["cards", "raid", "ssd"] {
    files.push(("{top}/A.MP4", "loose take\n"))
    files.push(("{top}/C003/C2.MP4", "take 2\n"))
  }

  on_machine(() => {
    write_files(files)
    expect_board(quickly, 1, """
      C003   SAFE TO WIPE  1 of 1 clip verified twice
      B002   DO NOT WIPE   0 of 1 clip verified twice
      .note  DO NOT WIPE   not a folder, so it isn't checked
      A.MP4  DO NOT WIPE   not a folder, so it isn't checked

      B002 is held up by:
        C1.MP4  raid: verified; ssd: no copy
      """)
  })
}

test "a symbolic link to a card is on the board until it's removed" with scenarios {
  on_set(() => {
    write_file("ssd/take 2", "other dance")
    write_file("elsewhere/C1.MP4", "never copied")
    by_hand(() => file_details.make_symlink("../elsewhere", "cards/B"))

    expect check() == CommandResult {
      exit_code: 1,
      stdout: """
        A  SAFE TO WIPE  2 of 2 clips verified twice
        B  DO NOT WIPE   a symbolic link, so it isn't checked

        """,
    }

    process = start_command(usual_arguments)
    expect becomes_true(5s, () => is_safe(process))
    expect latest(process, "B") == "DO NOT WIPE, a symbolic link, so it isn't checked"
    printed = process.stdout().size
    by_hand(() => io.remove("cards/B"))
    wait(500ms)
    expect process.stdout()[printed..].cut(' ').1 == "B: gone\n"
  })
}

test "a name's line follows it at once, as it becomes a file, a link and a card" with scenarios {
  once_cleared(process => {
    printed = process.stdout().size
    for (entry, state) in [
      (Entry.copied_file, "DO NOT WIPE, not a folder, so it isn't checked"),
      (Entry.link_to_root, "DO NOT WIPE, a symbolic link, so it isn't checked"),
      (Entry.empty_card, "EMPTY, no clips"),
      (Entry.pipe, "DO NOT WIPE, not a folder, so it isn't checked"),
    ] {
      by_hand(() => {
        io.remove("cards/B\n")
        make_entry("cards/B\n", entry)
      })

      wait(700ms)
      expect latest(process, `B\x0a`) == state
    }

    expect not process.stdout()[printed..].contains(" A: ")
  })
}

test "a terminal shows a loose file among the cards" with scenarios {
  on_set(() => {
    write_file("cards/TOP.braw", "never copied")
    process = start_command(usual_arguments, has_terminal: true)
    line = "TOP.braw  DO NOT WIPE   not a folder, so it isn't checked"
    expect becomes_true(1s, () => on_screen(process).contains(line))
    remove_file("cards/TOP.braw")
    expect becomes_true(500ms, () => not on_screen(process).contains("TOP.braw"))
  })
}

test "all that's in the cards folder is on the board, except a folder that holds a root" (
  entries: [Entry?; 4],
) with scenarios {
  set_time_limit(120s)
  files: List<(Str, [u8])> = [("raid/1", "red"), ("ssd/1", "red"), ("elsewhere/clip", "red")]
  on_machine(files, () => {
    make_folders("cards")
    var arguments = copy usual_arguments, rows = List<(Int, Text)>()
    for index, name in [".a", "A1", "B2", "c3"] {
      entry = entries[index] else continue
      by_hand(() => make_entry("cards/{name}", entry))
      if entry is :backup_drive { arguments.add(" --backup cards/{name}/backups") }
      if entry is :file_named_as_root { arguments.add(" --backup cards/{name}") }
      line = entry.line else continue

      // All that isn't a folder is in one group.
      group = if line.ends_with("isn't checked") { Entry.copied_file } else { entry }
      rows.push((Int(group), "{name}  {line}"))
    }

    result = run_command("{arguments} --settle 50ms --once")
    expected = rows.sorted().map(row => row.1)
    expect result.stdout.cut_text("\n\n").0
      == if rows.is_empty() { "No cards." } else { expected.join("\n") }
    is_all_safe = not rows.is_empty() and expected.all(row => row.contains("SAFE"))
    expect result.exit_code == if is_all_safe { 0 } else { 1 }
  })
}

test "a safe card's record is saved again if it's removed or damaged" with scenarios {
  once_recorded(process => {
    is_removed = each(true, false)
    if is_removed {
      remove_file("records/A.1.record")
    } else {
      write_file("records/A.1.record", "")
    }

    wait(6s)
    expect is_safe(process)
    expect read_file("records/A.{if is_removed { 1 } else { 2 }}.record") == record_of_a()
  })
}

test "a card that's partly wiped needs no new record" with scenarios {
  once_recorded(process => {
    remove_file("cards/A/DCIM/C1.MP4")
    wait(6s)
    expect latest(process, "A") == "SAFE TO WIPE, 1 of 1 clip verified twice"
    expect names_in("records") == ["A.1.record"]
  })
}

test "no card is cleared while the records folder is a plain file" with scenarios {
  once_recorded(process => {
    move("records", "away")
    write_file("records", "")
    for top in ["cards", "raid", "ssd"] { write_file("{top}/B002/S1.WAV", "song") }
    wait(20s)
    for card in ["A", "B002"] {
      expect latest(process, card) == "DO NOT WIPE, its record can't be saved"
    }

    expect not process.stdout().contains("B002: SAFE")
    expect latest(process, "Warning") == "the records folder can't be read: it isn't a folder"

    remove_file("records")
    move("away", "records")
    expect becomes_true(6s, () => latest(process, "B002").starts_with("SAFE") and is_safe(process))
    expect names_in("records") == ["A.1.record", "B002.1.record"]
    expect read_file("records/B002.1.record") == line_for("S1.WAV", "song")
  })
}

test "a card isn't cleared while the disk is too full for its record" with scenarios {
  on_set(() => {
    write_file("ssd/take 2", "other dance")
    make_folders("records")
    main_host().edit_disk(disk => disk.free_bytes = 0)
    expect run_command("{with_records} --once")
      == CommandResult { exit_code: 1, stdout: "A  DO NOT WIPE   its record can't be saved\n" }

    process = start_command(with_records)
    wait(20s)
    expect not process.stdout().contains("SAFE") and names_in("records").is_empty()
    main_host().edit_disk(disk => disk.free_bytes = 1000)
    expect becomes_true(6s, () => is_safe(process))
  })
}

test "a records folder that's in the wrong place, or can't be made or listed, is refused"
    with scenarios {
  on_set(() => {
    write_file("ssd/take 2", "other dance")
    write_file("plain", "")
    make_folders("locked")
    by_hand(() => file_details.chmod("locked", 0x140))
    by_hand(() => file_details.make_symlink("ssd", "alias"))
    before = main_host().edit_disk(disk => (copy disk.files, copy disk.folders))
    for (more, problem) in [
      ("raid/records", "is within the backup root raid"),
      ("raid", "is within the backup root raid"),
      ("alias/new/records", "is within the backup root ssd"),
      ("van/day/records --backup van/day", "is within the backup root van/day"),
      ("cards", "is within the cards folder"),
      ("cards/A/records", "is within the cards folder"),
      ("plain", "can't be read: it isn't a folder"),
      ("plain/records", "can't be read: it isn't a folder"),
      ("locked/records", "can't be made: access is denied"),
    ] {
      expect run_command("{usual_arguments} --once --records {more}")
        == CommandResult { exit_code: 2, stderr: "safe-to-wipe: the records folder {problem}\n" }
    }

    expect main_host().edit_disk(disk => (copy disk.files, copy disk.folders)) == before
  })
}

test "two watchers share a record, or each save their own if their cards differ" with scenarios {
  set_time_limit(120s)
  on_set(() => {
    write_file("ssd/take 2", "other dance")
    write_file("other/A/C1.MP4", "first dance")
    second = each("cards", "other")
    codes = simulate(only: [:slow], () => {
      ["cards", second]
        .map(
          cards => start_command(
            "--cards {cards} --backup raid --backup ssd --records records --settle 50ms --once"
          )
        )
        .map(process => process.wait_for_exit(10m))
    })

    expect codes == [some(0), some(0)]
    saved = names_in("records").map(name => read_file("records/{name}") else panic("it's listed"))
    expect Set.of(saved).size == saved.size
    expect Set.of(saved) == Set.of([
      record_of_a(),
      if second == "cards" { record_of_a() } else { line_for("C1.MP4", "first dance") },
    ])
  })
}

test "whatever fails, a card that was called safe has its record, and no record is partial"
    with scenarios {
  set_time_limit(120s)
  on_set(() => {
    write_file("ssd/take 2", "other dance")
    make_folders("records")
    result = simulate(() => run_command("{with_records} --once"))
    scenarios.power_loss()
    saved = names_in("records").filter(name => name.ends_with(".record"))
    expect saved.all(name => read_file("records/{name}") == record_of_a())
    expect not saved.is_empty() or not result.stdout.contains("SAFE")
  })
}

test "a card is recorded once, and a next load that's copied over it puts it at risk"
    with scenarios {
  on_machine(() => {
    files = copied_twice("A001/CLIP/C0001.MP4", "dance\n")
      + copied_twice("A001/CLIP/C0001.XML", "<clip/>\n")
    write_files(files)
    for _ in 0..2 {
      expect_board(with_records, 0, """
        A001  SAFE TO WIPE  2 of 2 clips verified twice

        Records:
        A001.1  KEPT          2 of 2 clips verified twice
        """)
      expect names_in("records") == ["A001.1.record"]
      expect read_file("records/A001.1.record")
        == line_for("CLIP/C0001.MP4", "dance\n") + line_for("CLIP/C0001.XML", "<clip/>\n")
    }

    next_load = ["cards/A001/CLIP", "raid/A001 second load", "ssd/A001/CLIP"].map(
      folder => ("{folder}/C0001.MP4", copy "twirl\n")
    )
    write_files(next_load)
    expect_board(with_records, 3, """
      A001  SAFE TO WIPE  2 of 2 clips verified twice

      Records:
      A001.1  AT RISK       1 of 2 clips verified twice
      A001.2  KEPT          2 of 2 clips verified twice

      A001.1 is short of copies:
        CLIP/C0001.MP4  raid: verified as A001/CLIP/C0001.MP4; ssd: no copy
      """)
  })
}

const beside_cards =
  "--cards media --backup media/raid --backup media/ssd --records records --settle 50ms"

test "a record is kept by copies of any name, with no card there" with scenarios {
  files: List<(Text, Text)> = [
    ("records/A001.1.record", line_for("C1.MP4", "take 1\n") + line_for("take 2.wav", "take 2\n")),
    ("media/raid/song/wide.mp4", "take 1\n"),
    ("media/raid/song/C1.MP4", "take 2\n"),
    ("media/ssd/x", "take 1\n"),
    ("media/ssd/y", "take 2\n"),
    ("media/ssd/A001/C1.MP4", "take 9\n"),
  ]

  on_machine(() => {
    write_files(files)
    expect_board(beside_cards, 1, """
      No cards.

      Records:
      A001.1  KEPT          2 of 2 clips verified twice
      """)
  })
}

test "a recorded clip's copy doesn't count if it's in the trash, cut short or different"
    with scenarios {
  files: List<(Text, Text)> = [
    ("records/A001.1.record", [1, 2, 3, 4].map(n => line_for("C{n}.MP4", "take {n}\n")).join("")),
    ("media/raid/song/wide.mp4", "take 1\n"),
    ("media/ssd/.Trash-1000/files/C1.MP4", "take 1\n"),
    ("media/raid/A001/C2.MP4", "take"),
    ("media/ssd/close.mp4", "take 2\n"),
    ("media/raid/A001/C3.MP4", "take 8\n"),
    ("media/ssd/A001/C3.MP4", "take 8\n"),
    ("media/raid/A001/C4.MP4", "take 4\n"),
    ("media/ssd/A001/C4.MP4", "take 4\n"),
  ]

  on_machine(() => {
    write_files(files)
    expect_board(beside_cards, 3, """
      No cards.

      Records:
      A001.1  AT RISK       1 of 4 clips verified twice

      A001.1 is short of copies:
        C1.MP4  raid: verified as song/wide.mp4; ssd: no copy
        C2.MP4  raid: no copy; ssd: verified as close.mp4
        C3.MP4  raid: no copy; ssd: no copy
      """)
  })
}

test "a record that was cut short is at risk, and keeps its bytes and its number" with scenarios {
  cut_short = line_for("C1.MP4", "finale\n").trim_end()
  files: List<(Text, Text)> = [
    ("records/A001.2.record", line_for("C1.MP4", "song\n")),
    ("raid/old/C1.MP4", "song\n"),
    ("ssd/old/C1.MP4", "song\n"),
    ("records/A001.9.record", cut_short),
    ("records/notes.txt", "day 1\n"),
  ]

  on_machine(() => {
    write_files(files + copied_twice("A001/C1.MP4", "finale\n"))
    expect_board(with_records, 3, """
      A001  SAFE TO WIPE  1 of 1 clip verified twice

      Records:
      A001.9   AT RISK       its record can't be read
      A001.2   KEPT          1 of 1 clip verified twice
      A001.10  KEPT          1 of 1 clip verified twice
      """)
    expect read_file("records/A001.9.record") == cut_short
  })
}

test "a record with more lines serves, and none clears a card that lacks a copy" with scenarios {
  files: List<(Text, Text)> = [
    ("raid/A001/C1.MP4", "take 1\n"),
    ("ssd/A001/C1.MP4", "take 1\n"),
    ("records/A001.1.record", line_for("C1.MP4", "take 1\n") + line_for("C2.MP4", "take 2\n")),
    ("cards/B002/S1.WAV", "song\n"),
    ("raid/B002/S1.WAV", "song\n"),
    ("records/B002.1.record", line_for("S1.WAV", "song\n")),
    ("cards/C003/N1.MP4", "never copied\n"),
  ]

  on_machine(() => {
    write_files(files + copied_twice("A001/C2.MP4", "take 2\n"))
    expect_board(with_records, 3, """
      A001  SAFE TO WIPE  1 of 1 clip verified twice
      B002  DO NOT WIPE   0 of 1 clip verified twice
      C003  DO NOT WIPE   0 of 1 clip verified twice

      Records:
      B002.1  AT RISK       0 of 1 clip verified twice
      A001.1  KEPT          2 of 2 clips verified twice

      B002 is held up by:
        S1.WAV  raid: verified; ssd: no copy

      C003 is held up by:
        N1.MP4  raid: no copy; ssd: no copy

      B002.1 is short of copies:
        S1.WAV  raid: verified as B002/S1.WAV; ssd: no copy
      """)
  })
}

test "odd names are spelled out once, in a record and on the board" with scenarios {
  on_machine(() => {
    write_files(copied_twice("A\n/C\\\t", "dance"))
    expect run_command("{with_records} --once").exit_code == 0
    expect read_file("records/A\n.1.record") == line_for(`C\\\x09`, "dance")
    remove_tree("cards/A\n")
    remove_tree("ssd/A\n")
    (card, clip) = (`A\x0a`, `C\\\x09`)
    expect_board(with_records, 3, """
      No cards.

      Records:
      {card}.1  AT RISK       0 of 1 clip verified twice

      {card}.1 is short of copies:
        {clip}  raid: verified as {card}/{clip}; ssd: no copy
      """)
  })
}

test "a wiped card's record stays KEPT until a copy is replaced by a hard link" with scenarios {
  on_machine(() => {
    write_files(copied_twice("A001/C0001.MP4", "dance"))
    process = start_command(with_records)
    expect becomes_true(2s, () => latest(process, "A001").starts_with("SAFE"))
    remove_tree(each("cards/A001", "cards/A001/C0001.MP4"))
    wait(20s)
    expect process.stdout().count("Record") == 1
    expect latest(process, "Record A001.1") == "KEPT, 1 of 1 clip verified twice"

    remove_file("ssd/A001/C0001.MP4")
    by_hand(() => file_details.make_hard_link("raid/A001/C0001.MP4", "ssd/A001/C0001.MP4"))

    wait(20s)
    expect process.stdout().count("Record A001.1: ") == 2
    expect latest(process, "Record A001.1") == "AT RISK, 0 of 1 clip verified twice"
    expect latest(process, "Record A001.1/C0001.MP4")
      == "raid: verified as A001/C0001.MP4; ssd: only a hard link"

    write_file("ssd/rescued.mp4", "dance")
    expect becomes_true(1s, () => latest(process, "Record A001.1").starts_with("KEPT"))
    expect latest(process, "Record A001.1/C0001.MP4") == "no longer listed"
  })
}

test "records that are added, changed and removed by hand are noticed by the next sweep"
    with scenarios {
  once_recorded(process => {
    for (contents, state) in [
      (line_for("C1", "first dance"), "KEPT, 1 of 1 clip verified twice"),
      (line_for("C1", "first dancE"), "AT RISK, 0 of 1 clip verified twice"),
      (copy "notes", "AT RISK, its record can't be read"),
    ] {
      write_file("records/B.7.record", contents)
      expect becomes_true(6s, () => latest(process, "Record B.7") == state)
    }

    remove_file("records/B.7.record")
    expect becomes_true(6s, () => latest(process, "Record B.7") == "gone")
    expect process.stdout().count(" A: SAFE") == 1 and is_safe(process)
  })
}

test "a record is still guarded while its folder is away" with scenarios {
  once_recorded(process => {
    remove_tree("cards/A")
    move("records", "away")
    write_file("records", "")
    wait(10s)
    expect is_kept(process)
    remove_file("ssd/take 2")
    expect becomes_true(500ms, () => latest(process, "Record A.1").starts_with("AT RISK"))
  })
}

const folder_is_gone = "the records folder can't be read: no such file or folder"

test "a records folder that's moved away isn't made again, and its records stay guarded"
    with scenarios {
  once_recorded(process => {
    remove_tree("cards/A")
    move("records", "away")
    wait(20s)
    expect latest(process, "Warning") == folder_is_gone and not names_in(".").has("records")
    expect is_kept(process) and process.stdout().count("Record") == 1

    remove_file("ssd/take 2")
    expect becomes_true(500ms, () => latest(process, "Record A.1").starts_with("AT RISK"))
    move("away", "records")
    expect becomes_true(6s, () => latest(process, "No longer so") == folder_is_gone)
  })
}

test "no card is safe while the records folder's drive is unplugged" with scenarios {
  on_set(() => {
    write_file("ssd/take 2", "other dance")
    process = start_command("{usual_arguments} --records van/monday/records --settle 50ms")
    expect becomes_true(2s, () => is_safe(process))
    move("van", "away")
    wait(20s)
    expect latest(process, "A") == "DO NOT WIPE, its record can't be saved"
    expect latest(process, "Warning") == folder_is_gone and not names_in(".").has("van")

    move("away", "van")
    expect becomes_true(6s, () => is_safe(process))
    expect names_in("van/monday/records") == ["A.1.record"] and process.stderr() == ""
  })
}

test "no record is KEPT while a drive hangs, and none stops being at risk" with scenarios {
  once_recorded(process => {
    write_file("records/B.1.record", "")
    wait(6s)
    set_disk_fault(:stalled("ssd"))
    expect becomes_true(
      11s,
      () => latest(process, "Record A.1") == "CHECKING, can't be confirmed just now",
    )
    expect latest(process, "Record B.1") == "AT RISK, can't be confirmed just now"
    set_disk_fault(:ok)
    expect becomes_true(2s, () => is_kept(process))
  })
}

test "a terminal shows a record at risk in red, with its clips" with scenarios {
  on_set(() => {
    remove_tree("cards/A")
    write_file("records/A.1.record", record_of_a())
    process = start_command(with_records, has_terminal: true)
    expect becomes_true(
      2s,
      () => on_screen(process)
        .contains("A.1  DCIM/C2.MP4  raid: verified as A/finale.mp4; ssd: no copy"),
    )
    expect on_screen(process).contains("A.1  AT RISK       1 of 2 clips verified twice")
    runs = frame_of(process).runs().join([])
    expect runs.any(run => run.text.trim() == "AT RISK" and run.style.color == :red)
  })
}

test "unplugging a spare drive logs nothing, and holds up no card or record" with scenarios {
  on_set(() => {
    write_file("ssd/take 2", "other dance")
    make_folders("van/monday")
    process = start_command("{with_records} --backup van/monday")
    wait(2s)
    remove_tree("van")
    wait(10s)
    expect process.stderr() == "" and is_safe(process) and is_kept(process)
  })
}

// Whether a take would outlast the wiping of the card, in two different files under the two roots.
fn should_be_kept(model: Map<Spot, ModelFile>, wanted: Take) -> Bool {
  copies = model.filter((_, file) => {
    file.take_name == wanted and not model.any((spot, clip) => spot.top == "card" and clip == file)
  })

  copies.any((first, one) => copies.any((second, other) => {
    first.top == "raid" and second.top == "ssd" and one.number != other.number
  }))
}

test "the records agree with a model, whatever the assistant does" (actions: Actions)
    with scenarios {
  set_time_limit(120s)
  files: List<(Str, [u8])> = [("cards/A/one", "red"), ("raid/one", "red"), ("ssd/one", "red")]
  on_machine(files, () => {
    var model = Map.of([Spot.clip, :raid, :ssd], spot => {
      (spot, ModelFile { number: -1 - Int(spot), take_name: :red })
    })

    process = start_command(with_records)
    expect becomes_true(5s, () => is_safe(process))
    for index, (action, pauses) in actions {
      by_hand(() => perform(action, index, edit model))
      if not pauses and index < actions.size - 1 { continue }

      wait(8s)
      expect is_safe(process) == should_be_safe(model)
      saved = Map.of(
        names_in("records"),
        name => (name, read_file("records/{name}") else panic("it's listed")),
      )
      for name, text in saved {
        takes =
          Take.all.filter(each_take => text.contains(codec.hex(sha256.sha256(each_take.name))))
        status = if takes.all(wanted => should_be_kept(model, wanted)) { "KEPT" } else { "AT RISK" }
        expect latest(process, "Record {name.trim_suffix(".record")}").starts_with(status)
      }

      lines = model.filter_map((spot, file) => {
        line_for(try spot.path.display().strip_prefix("cards/A/"), file.take_name.name)
      })

      expect not is_safe(process) or saved.any((_, text) => lines.all(line => text.contains(line)))
    }
  })
}

test "--only answers for the named cards, and gives every other name a line" with scenarios {
  on_machine(() => {
    for top in ["cards", "raid"] { write_file("{top}/A001/C0001.MP4", "dance\n") }
    files =
      copied_twice("B002/C0001.MP4", "chorus\n") + copied_twice("C003/C0001.MP4", "the finale\n")
    write_files(files)
    expect_board("{quickly} --only B002", 0, """
      B002  SAFE TO WIPE  1 of 1 clip verified twice
      A001  DO NOT WIPE   not named, so it isn't checked
      C003  DO NOT WIPE   not named, so it isn't checked
      """)

    expect_board("{quickly} --only C003 --only A001 --only C003", 1, """
      C003  SAFE TO WIPE  1 of 1 clip verified twice
      A001  DO NOT WIPE   0 of 1 clip verified twice
      B002  DO NOT WIPE   not named, so it isn't checked

      A001 is held up by:
        C0001.MP4  raid: verified; ssd: no copy
      """)

    write_file("cards/B.txt", "call sheet, day 2\n")
    expect_board("{quickly} --only B002 --only B00", 1, """
      B002   SAFE TO WIPE  1 of 1 clip verified twice
      A001   DO NOT WIPE   not named, so it isn't checked
      B.txt  DO NOT WIPE   not a folder, so it isn't checked
      B00    DO NOT WIPE   no such card
      C003   DO NOT WIPE   not named, so it isn't checked
      """)

    expect_board("{quickly} --only B.txt", 1, """
      A001   DO NOT WIPE   not named, so it isn't checked
      B.txt  DO NOT WIPE   not a folder, so it isn't checked
      B002   DO NOT WIPE   not named, so it isn't checked
      C003   DO NOT WIPE   not named, so it isn't checked
      """)
  })
}

test "only a card's exact name names it" with scenarios {
  on_set(() => {
    write_file("ssd/take 2", "other dance")
    for name in ["", ".", "a", "A/", "./A", "cards/A", "A/DCIM", "A,A"] {
      result = run_command("{quickly} --once --only={name}")
      expect result.exit_code == 1 and result.stdout.lines().size == 2
      expect result.stdout.contains("no such card") and result.stdout.contains("not named")
    }
  })
}

test "a named card isn't there if the cards folder isn't" with scenarios {
  on_set(() => {
    remove_tree("cards")
    expect run_command("{quickly} --once --only A") == CommandResult {
      exit_code: 1,
      stdout: """
        A  DO NOT WIPE   no such card

        Warning: the cards folder can't be read: no such file or folder

        """,
    }
  })
}

test "--only saves and checks just the named cards' records, even for a card that's gone"
    with scenarios {
  rehearsal = line_for("C0001.MP4", "rehearsal\n")
  on_machine(() => {
    write_file("records/B002.1.record", rehearsal)
    write_file("raid/old/take1.mp4", "rehearsal\n")
    files = copied_twice("A001/C0001.MP4", "dance\n") + copied_twice("B002/C0001.MP4", "chorus\n")
    write_files(files)
    expect_board("{with_records} --only A001", 0, """
      A001  SAFE TO WIPE  1 of 1 clip verified twice
      B002  DO NOT WIPE   not named, so it isn't checked

      Records:
      A001.1  KEPT          1 of 1 clip verified twice
      """)
    expect names_in("records") == ["A001.1.record", "B002.1.record"]
    expect read_file("records/B002.1.record") == rehearsal

    expect_board("{with_records} --only B002", 3, """
      B002  SAFE TO WIPE  1 of 1 clip verified twice
      A001  DO NOT WIPE   not named, so it isn't checked

      Records:
      B002.1  AT RISK       0 of 1 clip verified twice
      B002.2  KEPT          1 of 1 clip verified twice

      B002.1 is short of copies:
        C0001.MP4  raid: verified as old/take1.mp4; ssd: no copy
      """)

    write_file("records/C003.1.record", line_for("C0001.MP4", "the finale\n"))
    for top in ["raid", "ssd"] { write_file("{top}/finale.mp4", "the finale\n") }
    expect_board("{with_records} --only C003", 1, """
      A001  DO NOT WIPE   not named, so it isn't checked
      B002  DO NOT WIPE   not named, so it isn't checked
      C003  DO NOT WIPE   no such card

      Records:
      C003.1  KEPT          1 of 1 clip verified twice
      """)
  })
}

test "a hard link to a skipped card's clip doesn't keep a named card's record" with scenarios {
  on_machine(() => {
    for path in ["cards/B/C1", "raid/C1"] { write_file(path, "dance") }
    make_folders("ssd")
    by_hand(() => file_details.make_hard_link("cards/B/C1", "ssd/C1"))

    write_file("records/A.1.record", line_for("C1", "dance"))
    expect_board("{with_records} --only A", 3, """
      A  DO NOT WIPE   no such card
      B  DO NOT WIPE   not named, so it isn't checked

      Records:
      A.1  AT RISK       0 of 1 clip verified twice

      A.1 is short of copies:
        C1  raid: verified as C1; ssd: no copy
      """)
  })
}

// The line that README.md gives a name under --only, and the group of lines that it's in.
fn line_with_only(found: Entry?, is_named: Bool) -> (Entry, Str)? {
  if found is some(entry) and entry.line is some(usual) {
    if entry is not :safe_card | :held_card | :empty_card { return (Entry.copied_file, usual) }
    if is_named { return (entry, usual) }
    return (Entry.copied_file, "DO NOT WIPE   not named, so it isn't checked")
  }

  if is_named { (Entry.copied_file, "DO NOT WIPE   no such card") } else { none }
}

test "--only agrees with a model, whatever is there and whatever is named" (
  drawn: [(Entry?, Bool); 3],
) with scenarios {
  set_time_limit(120s)
  files: List<(Str, [u8])> = [("raid/1", "red"), ("ssd/1", "red"), ("elsewhere/clip", "red")]
  on_machine(files, () => {
    write_file("cards/A2/clip", "red")
    var arguments = "{with_records} --once --only A2", exit_code: u8 = 0
    var rows: List<(Int, Text)> = [(0, "A2  SAFE TO WIPE  1 of 1 clip verified twice")]
    var recorded: List<Text> = ["A2.1.record"]
    for index, name in [".a", "A1", "c3"] {
      (found, is_named) = drawn[index]
      if found is some(entry) {
        by_hand(() => make_entry("cards/{name}", entry))
        if entry is :backup_drive { arguments.add(" --backup cards/{name}/backups") }
      }

      if is_named {
        arguments.add(" --only {name}")
        if found == :safe_card { recorded.push("{name}.1.record") } else { exit_code = 1 }
      }

      (group, line) = line_with_only(found, is_named) else continue
      rows.push((Int(group), "{name}  {line}"))
    }

    result = run_command(arguments)
    expect result.stdout.cut_text("\n\n").0 == rows.sorted().map(row => row.1).join("\n")
    expect result.exit_code == exit_code and names_in("records") == recorded.sorted()
  })
}

test "whatever fails, --only clears neither a skipped card nor a named one that lacks a copy"
    with scenarios {
  set_time_limit(120s)
  on_set(() => {
    write_file("cards/B/C1.MP4", "first dance")
    make_folders("records")
    result = simulate(() => run_command("{with_records} --once --only A"))
    expect result.exit_code != 0 and not result.stdout.contains("SAFE")
    expect names_in("records").is_empty()
  })
}

test "a record's lines may be in any order, but not repeated or ended by CR LF" with scenarios {
  (dance, chorus) = (line_for("C1.MP4", "dance\n"), line_for("C2.MP4", "chorus\n"))
  on_machine(() => {
    write_file("records/A001.1.record", chorus + dance)
    write_file("records/A001.02.record", "not a record\n")
    write_file("records/A0012.1.record", dance + dance)
    write_file("records/B002.1.record", dance.replace("\n", "\r\n"))
    files = copied_twice("A001/C1.MP4", "dance\n") + copied_twice("A001/C2.MP4", "chorus\n")
    write_files(files)
    expect_board(with_records, 3, """
      A001  SAFE TO WIPE  2 of 2 clips verified twice

      Records:
      A0012.1  AT RISK       its record can't be read
      B002.1   AT RISK       its record can't be read
      A001.1   KEPT          2 of 2 clips verified twice
      """)

    // The malformed records are other cards', so they change nothing.
    expect_board("{with_records} --only A001", 0, """
      A001  SAFE TO WIPE  2 of 2 clips verified twice

      Records:
      A001.1  KEPT          2 of 2 clips verified twice
      """)
    expect names_in("records").size == 4
  })
}
