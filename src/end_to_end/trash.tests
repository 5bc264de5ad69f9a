// Files in a root's trash.
import file_details
import io
import server/scenarios { CommandResult, becomes_true, start_command, wait, write_file }
import /src/main {
  by_hand, check, expect_board, is_safe, latest, make_folders, move, on_machine, on_set,
  once_cleared, quickly, write_files,
}

// Card A001 has a clip for each of these folders of the ssd, with a copy there and one on the raid.
fn takes_in(folders: [Str]) -> List<(Text, Text)> {
  var files = List<(Text, Text)>()
  for index, folder in folders {
    number = index + 1
    for name in [
      "cards/A001/C{number}.MP4",
      "raid/A001/C{number}.MP4",
      "ssd/{folder}/C{number}.MP4",
    ] {
      files.push((name, "take {number}\n"))
    }
  }

  files
}

table Location | folder: Str            | is_trash: Bool {
  plain        | "A"                    | false
  from_card    | "A/.Trashes/501"       | false
  lookalike    | ".Trash-1000-old"      | false
  shared_trash | ".Trash/1000/files/A"  | true
  user_trash   | ".Trash-1000/files/A"  | true
  mac_trash    | ".Trashes/501"         | true
  recycle_bin  | "$RECYCLE.BIN/S-1-5"   | true
  nas_trash    | "#recycle/A"           | true
  home_trash   | ".local/share/Trash/A" | true
}

// Each could be taken for a copy of card A's second clip. The hard link is to the first one's copy,
// which has to keep its credit.
type Item = good | renamed | damaged | cut_short | symbolic_link | hard_link
type Items = List<(Location, Item)> where it.size <= 4

fn put_on_ssd(folder: Str, item: Item) {
  by_hand(() => {
    ssd = io.Folder.open_to_edit("ssd")
    ssd.make_folders(folder)
    path = Path.inside("ssd", "{folder}/{if item is :renamed { "take 2" } else { "C2.MP4" }}")
      else panic("it's below the root")
    match item {
      :good | :renamed => io.save(path, "other dance")
      :damaged => io.save(path, "other dancE")
      :cut_short => io.save(path, "other")
      :symbolic_link => file_details.make_symlink("elsewhere", path)
      :hard_link => file_details.make_hard_link("ssd/day 1/C1.MP4", path)
    }
  })
}

fn check_with(items: [(Location, Item)]) -> CommandResult {
  var result = CommandResult {}
  on_set(() => {
    for (location, item) in items {
      wait(2s)  // A reason names the newest of several files, so no two may have the same time.
      put_on_ssd(location.folder, item)
    }

    result = check()
  })

  result
}

test "a copy that was deleted into the trash doesn't clear its card" with scenarios {
  files: List<(Text, Text)> = [
    ("cards/A001/C0001.MP4", "dance\n"),
    ("raid/A001/C0001.MP4", "dance\n"),
    ("ssd/.Trash-1000/files/A001/C0001.MP4", "dance\n"),
  ]

  on_machine(() => {
    write_files(files)
    expect_board(quickly, 1, """
      A001  DO NOT WIPE   0 of 1 clip verified twice

      A001 is held up by:
        C0001.MP4  raid: verified; ssd: no copy
      """)
  })
}

test "no kind of trash holds a copy" with scenarios {
  files = takes_in([
    ".Trash/1000/files", ".Trash-0/files", ".Trashes/501", "$RECYCLE.BIN/S-1-5", "#recycle",
    ".local/share/Trash/files", "A001",
  ])

  on_machine(() => {
    write_files(files)
    expect_board(quickly, 1, """
      A001  DO NOT WIPE   1 of 7 clips verified twice

      A001 is held up by:
        C1.MP4  raid: verified; ssd: no copy
        C2.MP4  raid: verified; ssd: no copy
        C3.MP4  raid: verified; ssd: no copy
        C4.MP4  raid: verified; ssd: no copy
        C5.MP4  raid: verified; ssd: no copy
        C6.MP4  raid: verified; ssd: no copy
      """)
  })
}

test "a copy counts in a folder that only looks like a trash, even with another in the trash"
    with scenarios {
  var files = takes_in([".Trash-", ".Trash-1000-old", "Trash", ".local/share/Trash scene"])
  files.push(("ssd/.Trash-1000/files/C1.MP4", "take 1\n"))
  on_machine(() => {
    write_files(files)
    expect_board(quickly, 0, "A001  SAFE TO WIPE  4 of 4 clips verified twice")
  })
}

test "a card's own trash holds clips, and their copies count" with scenarios {
  var files: List<(Text, Text)> = [("cards/B002/.Trashes/501/old.MP4", "never copied\n")]
  for top in ["cards", "raid", "ssd"] {
    files.push(("{top}/A001/C1.MP4", "take 1\n"))
    files.push(("{top}/A001/.Trashes/501/old.MP4", "old take\n"))
    files.push(("{top}/B002/C1.MP4", "song\n"))
  }

  on_machine(() => {
    write_files(files)
    expect_board(quickly, 1, """
      A001  SAFE TO WIPE  2 of 2 clips verified twice
      B002  DO NOT WIPE   1 of 2 clips verified twice

      B002 is held up by:
        .Trashes/501/old.MP4  raid: no copy; ssd: no copy
      """)
  })
}

test "a root's trash holds no copy for another root that turns out to be around it" with scenarios {
  on_set(() => {
    roots = "--backup raid --backup shuttle/monday --backup shuttle/monday/ssd"
    process = start_command("--cards cards {roots}")
    wait(1s)
    write_file("shuttle/monday/ssd/C1.MP4", "first dance")
    write_file("shuttle/monday/ssd/.Trash-1000/files/C2.MP4", "other dance")
    wait(10s)
    expect latest(process, "A") == "DO NOT WIPE, 1 of 2 clips verified twice"
  })
}

test "a copy loses its credit as it's moved to a new trash, and regains it when it's moved back"
    with scenarios {
  once_cleared(process => {
    moved: Path = each("ssd/day 1", "ssd/day 1/C1.MP4")
    make_folders("ssd/.Trash-1000/files")
    move(moved, "ssd/.Trash-1000/files/deleted")
    wait(500ms)
    expect not is_safe(process)
    wait(20s)
    expect latest(process, "A") == "DO NOT WIPE, 1 of 2 clips verified twice"
    expect latest(process, "A/DCIM/C1.MP4") == "raid: verified; ssd: no copy"
    move("ssd/.Trash-1000/files/deleted", moved)
    expect becomes_true(10s, () => is_safe(process))
  })
}

test "the board is what it would be with nothing in the trash" (drawn: Items) with scenarios {
  set_time_limit(120s)
  items = Map.of_pairs(drawn).map((location, item) => (location, item))
  (deleted, kept) =
    (items.filter(pair => pair.0.is_trash), items.filter(pair => not pair.0.is_trash))
  without_trash = check_with(kept)
  expect (without_trash.exit_code == 0) == kept.any(pair => pair.1 is :good | :renamed)

  // The trash is filled first, since linking a file makes it newer under all of its names.
  expect check_with(deleted + kept) == without_trash
}
