// The live board, as a journal and on a terminal.
import extra/tui
import server/scenarios {
  HostProcess, becomes_true, remove_file, set_disk_fault, start_command, wait, write_file,
}
import /src/main {
  is_safe, latest, on_set, once_cleared, record_of_a, remove_tree, usual_arguments, with_records,
}

fn frame_of(process: HostProcess) -> tui.Frame {
  var pane = tui.Pane.new(80, 24, 0)
  _ = pane.push(process.terminal_output().bytes)
  pane.frame(0)
}

fn on_screen(process: HostProcess) -> Text { frame_of(process).text() }

test "a copy that's changed or removed loses its credit, and a new one restores it" with scenarios {
  once_cleared(process => {
    if each(true, false) {
      write_file("ssd/take 2", "other dancE")
    } else {
      remove_file("ssd/take 2")
    }

    wait(500ms)
    expect not is_safe(process)
    wait(20s)
    expect latest(process, "A") == "DO NOT WIPE, 1 of 2 clips verified twice"
    write_file("ssd/take 3", "other dance")
    expect becomes_true(10s, () => is_safe(process))
  })
}

test "the journal doesn't call a card empty because another one's name looks like it"
    with scenarios {
  on_set(() => {
    write_file("cards/B\t/C1.MP4", "never copied")
    write_file("cards/B\n/C1.MP4", "")
    remove_file("cards/B\n/C1.MP4")
    process = start_command(usual_arguments)
    wait(1s)
    expect process.stdout().contains(": DO NOT WIPE, 0 of 1 clip verified twice")
    expect process.stdout().count(": EMPTY") == 1
  })
}

test "a terminal shows the live board, and can quit while a drive hangs" with scenarios {
  on_set(() => {
    process = start_command(usual_arguments, has_terminal: true)
    holdup = "A  DCIM/C2.MP4  raid: verified; ssd: no copy"
    expect becomes_true(5s, () => on_screen(process).contains(holdup))
    expect on_screen(process)
      .contains("A  DO NOT WIPE   1 of 2 clips verified twice, 11 B to check")

    write_file("ssd/take 2", "other dance")
    expect becomes_true(5s, () => on_screen(process).contains("A  SAFE TO WIPE"))
    expect not on_screen(process).contains("C2.MP4")

    set_disk_fault(:stalled("ssd"))
    expect becomes_true(11s, () => on_screen(process).contains("can't be confirmed"))
    process.type_text("q")
    expect process.wait_for_exit(1s) == 0
  })
}

test "a terminal shows a loose file among the cards" with scenarios {
  on_set(() => {
    write_file("cards/TOP.braw", "never copied")
    process = start_command(usual_arguments, has_terminal: true)
    line = "TOP.braw  DO NOT WIPE   not a folder, so it isn't checked"
    expect becomes_true(1s, () => on_screen(process).contains(line))
    remove_file("cards/TOP.braw")
    expect becomes_true(500ms, () => not on_screen(process).contains("TOP.braw"))
  })
}

test "a terminal shows a record at risk in red, with its clips" with scenarios {
  on_set(() => {
    remove_tree("cards/A")
    write_file("records/A.1.record", record_of_a())
    process = start_command(with_records, has_terminal: true)
    expect becomes_true(
      2s,
      () => on_screen(process)
        .contains("A.1  DCIM/C2.MP4  raid: verified as A/finale.mp4; ssd: no copy"),
    )
    expect on_screen(process).contains("A.1  AT RISK       1 of 2 clips verified twice")
    runs = frame_of(process).runs().join([])
    expect runs.any(run => run.text.trim() == "AT RISK" and run.style.color == :red)
  })
}
