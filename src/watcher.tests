// These tests run the watcher a round at a time. retries.tests and single_check.tests let it run.
import file_details
import io
import system { Disks }
import unix { FakeWatch, FileInfo, Watch }
import ./checker { JobQueue }
import ./fake_set { Damaged, Move, Mover, disk, on_set, put_frame, renaming_takes, with_records }
import ./guard { Status }

with Fs, Disk, Disks, FileInfo, FileControl = disk(), Watch = FakeWatch.new(), Jobs = JobQueue()

// The cards that a board shows as safe, and how each of its records stands.
data Glance { safe: List<Text>, records: List<Status> }

fn Watcher.finish_jobs(self) {
  tasks.limit_waits(100ms, () => checker.run(@follower.folders))
}

// Lets the checker finish its jobs, and then runs a round.
fn Watcher.step(edit self) -> Glance {
  @finish_jobs()
  @round()
  Glance {
    safe: @board.cards.filter_map(card => if card.verdict is :safe { card.name } else { none }),
    records: @board.records.map(line => line.status),
  }
}

// Runs a round that begins with a sweep, and reads nothing.
fn Watcher.sweep_now(edit self) {
  @next_sweep = MonotonicTime.distant_past()
  @round()
}

// Returns a watcher that has cleared card A, well before its next regular sweep.
fn started() -> Watcher {
  var watcher = Watcher(on_set(), settle: 100ms, mode: :live)
  expect watcher.step().safe == [] and watcher.step().safe == ["A"]
  watcher
}

// Returns a watcher that has recorded and cleared card A, well before its next regular sweep.
fn recording() -> Watcher {
  io.make_folders("records")
  var watcher = Watcher(with_records(), settle: 100ms, mode: :live)
  expect watcher.step().records == [] and watcher.step().records == [:kept]
  watcher
}

// Linux reports none of these. A sweep is the only way to find them.
type Unreported = new_clip | clip_rewritten | copy_rewritten | copy_removed

fn make_unreported(change: Unreported) {
  match change {
    :new_clip => Fs.write_file("cards/B/three", "blue")
    :clip_rewritten => Fs.write_file("cards/B/two", "TAN")
    :copy_rewritten => Fs.write_file("raid/B/two", "TAN")
    :copy_removed => _ = Fs.files.swap_remove("raid/B/two")
  }
}

// Each sweep reads the record again, but only a clip or a copy has three bytes.
fn footage_reads() -> Int {
  Disk.read_at_yielding.calls.count(call => call.result is :ok(3))
}

// ---- Clearing a card, and withdrawing that ----

test "a card is cleared as soon as its last copy has matched" {
  var watcher = started()
  io.save("ssd/two", "tan")
  expect List.filled_by(3, _ => watcher.step().safe) == [["A"], ["A"], ["A", "B"]]
}

test "a card that changes is cleared again as soon as it has been quiet for a round" {
  var watcher = started()
  io.make_folders("cards/A/DCIM")
  expect watcher.step().safe == []
  expect watcher.board.text().contains("A  DO NOT WIPE   its files may still be changing\n")
  expect watcher.step().safe == ["A"]
}

test "a withdrawal doesn't wait for the sweep that another card needs" {
  var watcher = started()
  io.save("ssd/two", "tan")
  expect watcher.step().safe == ["A"] and watcher.step().safe == ["A"]
  watcher.finish_jobs()
  if each(true, false) { io.remove("raid/A/one") } else { io.save("cards/A/new", "blue") }

  // This is as far as a round gets before it sweeps.
  _ = watcher.update(is_swept: false)
  expect watcher.board.cards.all(card => card.verdict is :hold)
  expect watcher.step().safe == ["B"]
}

test "a copy that's written through a hard link in the trash is withdrawn at once" {
  io.make_folders("ssd/.Trash")
  file_details.make_hard_link("ssd/A/one", "ssd/.Trash/one")
  var watcher = started()
  io.open_to_write("ssd/.Trash/one").write_at(0, "RED")
  expect watcher.step().safe == []
}

// ---- Changes that only a sweep finds ----

test "a change that nobody reported is found before a card is cleared" {
  var watcher = started()
  io.save("ssd/two", "tan")
  expect watcher.step().safe == ["A"] and watcher.step().safe == ["A"]

  // The last comparison is done, and only the round that would clear card B is left.
  watcher.finish_jobs()
  make_unreported(each(Unreported.all))
  expect Clock.monotonic() + 1s < watcher.next_sweep
  for _ in 0..5 { expect watcher.step().safe == ["A"] }
}

test "a change that nobody reported withdraws a clearance at the next regular sweep" {
  var watcher = started()
  Fs.write_file("raid/A/one", "RED")
  changed_at = Clock.monotonic()
  while watcher.step().safe == ["A"] { expect Clock.monotonic() - changed_at < 5.5s }
}

test "a clip that nobody reported is found before its card is recorded" {
  var watcher = recording()
  io.save("ssd/two", "tan")
  for _ in 0..2 { expect watcher.step().records == [:kept] }
  watcher.finish_jobs()
  make_unreported(each(Unreported.all))
  for _ in 0..5 { expect watcher.step().records == [:kept] }
  expect io.list_names("records") == ["A.1.record"]
}

// ---- Records ----

test "a record's alarm doesn't wait for the sweep that a card needs" {
  var watcher = recording()
  io.remove_tree("cards/A")
  io.save("ssd/two", "tan")
  for _ in 0..2 { expect watcher.step().records == [:kept] }
  watcher.finish_jobs()
  io.remove("raid/A/one")

  // This is as far as a round gets before it sweeps.
  _ = watcher.update(is_swept: false)
  expect watcher.board.records.map(line => line.status) == [:at_risk]
  expect watcher.step().records == [:at_risk, :kept] and watcher.safe_cards == Set.of(["B"])
}

test "wiping a card causes no reading and no alarm" {
  var watcher = recording()
  io.remove_tree("cards/B")
  _ = watcher.step()
  reads = footage_reads()
  io.remove_tree(each("cards/A", "cards/A/one", "cards"))
  for _ in 0..40 {
    expect watcher.step().records == [:kept] and not watcher.has_jobs
  }

  expect reads > 0 and footage_reads() == reads
}

test "a record that can't be saved doesn't make every round a sweep" {
  io.make_folders("records")
  Fs.free_bytes = 0
  var watcher = Watcher(with_records(), settle: 100ms, mode: :live)
  for _ in 0..2 { expect watcher.step().records == [] }
  next_sweep = watcher.next_sweep
  for number in 0..5 {
    io.make_folders("raid/{number}")
    expect watcher.step().records == [] and watcher.next_sweep == next_sweep
    expect watcher.board.text().contains("A  DO NOT WIPE   its record can't be saved\n")
  }
}

// ---- Cards that --only skips ----

fn only(card: Text) -> Watcher {
  Watcher(Folders { ..on_set(), only: Set.of([card]) }, settle: 100ms, mode: :live)
}

test "nothing is read for a skipped card, and it isn't safe though it has its copies" {
  var watcher = only("C")
  for _ in 0..5 { expect watcher.step().safe == [] and not watcher.has_jobs }
  expect footage_reads() == 0
}

test "a hard link to a skipped card's clip isn't a copy until that card has gone" {
  io.remove("ssd/A/one")
  io.save("cards/B/one", "red")
  file_details.make_hard_link("cards/B/one", "ssd/A/one")
  var watcher = only("A")
  for _ in 0..5 { expect watcher.step().safe == [] }

  io.remove_tree("cards/B")
  for _ in 0..3 {
    _ = tasks.sleep(6s)
    _ = watcher.step()
  }

  expect watcher.step().safe == ["A"]
}

test "there's no warning that a skipped card can't be watched" {
  Fs.max_watches = 0
  var watcher = only("A")
  _ = watcher.step()
  expect watcher.board.text().contains("cards/A") and not watcher.board.text().contains("cards/B")
}

// ---- Copies that can't be flushed ----

// Card B's last copy is on the ssd, but the flush of it failed, so its bytes are only in memory.
fn with_unsaved_copy() -> Watcher {
  var watcher = started()
  io.make_folders("ssd/B")
  io.save("ssd/B/two", "tan", durable: false)
  Fs.failing_syncs = 1
  for _ in 0..3 { expect watcher.step().safe == ["A"] }
  expect watcher.board.text().contains("B/two couldn't be flushed")
  watcher
}

// None of these writes the file.
type Handling =
  | rename
  | rename_folder
  | trash_and_restore
  | link
  | change_mode
  | lose_reports
  | wait_for_sweep

type Handlings = List<Handling> where it.size <= 4

test "a copy that couldn't be flushed doesn't count once it has been renamed" {
  var watcher = with_unsaved_copy()
  io.rename("ssd/B/two", "ssd/B/finale", durable: false)
  for _ in 0..5 { expect watcher.step().safe == ["A"] }
}

test "a copy that couldn't be flushed counts only after it's written again" (handlings: Handlings) {
  var watcher = with_unsaved_copy(), folder = copy "B", name = copy "two"
  for number, handling in handlings {
    path: Path = "ssd/{folder}/{name}"
    fresh = "{number}"
    match handling {
      :rename => {
        io.rename(path, "ssd/{folder}/{fresh}", durable: false)
        name = fresh
      }
      :rename_folder => {
        io.rename("ssd/{folder}", "ssd/{fresh}", durable: false)
        folder = fresh
      }
      :trash_and_restore => {
        io.rename("ssd/{folder}", "ssd/.Trash", durable: false)
        _ = tasks.sleep(6s)
        _ = watcher.step()
        io.rename("ssd/.Trash", "ssd/{folder}", durable: false)
      }
      :link => file_details.make_hard_link(path, "ssd/{folder}/{fresh}")
      :change_mode => file_details.chmod(path, 0x180)
      :lose_reports => for _ in 0..4 { Watch.read.answer_next(:failed(:other)) }
      :wait_for_sweep => _ = tasks.sleep(6s)
    }

    for _ in 0..5 { expect not watcher.step().safe.has("B") }
  }

  // Copying it again mends it, even if the copier keeps the file and puts its time back.
  path: Path = "ssd/{folder}/{name}"
  before = file_details.metadata(path, false) else panic("it's there")
  io.open_to_write(path).write_at(0, "tan")
  file_details.set_times(path, before.modified, before.accessed)
  for _ in 0..5 { _ = watcher.step() }
  expect watcher.step().safe == ["A", "B"]
}

test "a recorded clip's copy that couldn't be flushed doesn't count, even renamed" {
  var watcher = recording()
  io.remove_tree("cards")
  io.save("ssd/A/one", "red", durable: false)
  Fs.failing_syncs = 1
  expect List.filled_by(3, _ => watcher.step().records) == [[:checking], [:checking], [:at_risk]]
  io.rename("ssd/A/one", "ssd/again", durable: false)
  for _ in 0..5 { expect watcher.step().records == [:at_risk] }
}

// ---- Names that are listed but can't be found ----

test "a clip or a folder that's listed but never found holds up its card, which isn't recorded" {
  (name, path) = each(("C2.MP4", "cards/A/C2.MP4"), ("DCIM", "cards/A/DCIM/C2.MP4"))
  Fs.files[path] = "never copied".bytes
  io.make_folders("records")
  var watcher = Watcher(with_records(), settle: 100ms, mode: :live)
  with FileInfo = Damaged { name } {
    for _ in 0..40 {
      expect watcher.step().records == [] and watcher.safe_cards.is_empty()
    }
  }

  shown = watcher.board.text()
  expect shown.contains("A  DO NOT WIPE   1 of 1 clip verified twice, and some of it can't be")
  expect shown.contains("A is held up by:\n  {name}  can't be checked: no such file or folder\n")
  expect io.list_names("records").is_empty()
}

test "neither copying nor a name that can't be found hides a lost copy" {
  Fs.files["ssd/DCIM/old"] = []
  var watcher = recording()
  io.remove_tree("ssd/A")
  with FileInfo = Damaged { name: each("DCIM", "old", "nothing") } {
    _ = tasks.race(
      () => watcher.sweep_now(),
      () => for frame in 1000..2000 {
        put_frame("ssd/new/{frame / 3}", frame)
        if tasks.sleep(2ms) is not :woke { return }
      },
    )
  }

  expect watcher.board.records[0].status == :at_risk
}

// ---- Renaming on a card, or in the cards folder ----

test "a card with an uncopied clip is never safe or empty, whenever that's renamed" {
  set_time_limit(120s)
  Fs.files[each("cards/B/take 0", "cards/B/take 0/clip")] = "never copied".bytes
  Fs.files["ssd/B/two"] = "tan".bytes
  if each(true, false) { io.remove("cards/B/two") }

  // Without Linux's reports, only a rename that stops can be told from a removal.
  (max_watches, renames) = each((none, 1), (none, 5), (none, 44), (some(0), 1))
  Fs.max_watches = max_watches
  var watcher = Watcher(on_set(), settle: 100ms, mode: :live)
  with FileInfo = renaming_takes("cards/B", first_call: each(0..100), count: renames) {
    for _ in 0..3 {
      _ = watcher.step()
      expect watcher.board.cards.any(card => card.name == "B" and card.verdict is :hold)
      expect not watcher.board.text().contains("can't be checked")
    }
  }
}

test "a loose file or a card is always on the board, whenever it's renamed" {
  set_time_limit(120s)
  Fs.files[each("cards/take 0", "cards/take 0/clip")] = "never copied".bytes
  var watcher = Watcher(on_set(), settle: 100ms, mode: :live)
  with FileInfo = renaming_takes("cards", first_call: each(0..100), count: each(1, 44)) {
    for _ in 0..3 {
      _ = watcher.step()
      expect watcher.board.cards.any(
        card => card.name.starts_with("take") and card.verdict is :hold
      )
    }
  }
}

// ---- Moving a root's folders ----

// Places for a folder, which a scan reaches before and after one another.
table Slot | path: Str {
  first    | "ssd/0"
  archived | "ssd/2026/day/A"
  original | "ssd/A"
  next     | "ssd/B"
  in_song  | "ssd/Songs/A"
  last     | "ssd/z"
}

type Gap = Int where 0 <= it < 12
type Shuffle = List<(Gap, Bool, Slot)> where 1 <= it.size <= 3

// Returns moves of card A's folder and card B's to slots that are free.
fn shuffled(shuffle: Shuffle, first_call: Int) -> List<Move> {
  var slots = [Slot.original, :next], moves = List<Move>(), before_call = first_call
  for (gap, is_a, to) in shuffle {
    if slots.has(to) { continue }
    before_call += gap
    moves.push(Move {
      before_call,
      from: replace(edit slots[if is_a { 0 } else { 1 }], to).path,
      to: to.path,
    })
  }

  moves
}

// Returns a watcher that has recorded and cleared both cards.
fn guarding_both() -> Watcher {
  for path in ["2026/day/old", "Songs/notes"] { Fs.files["ssd/{path}"] = [] }
  Fs.files["ssd/B/two"] = "tan".bytes
  io.make_folders("records")
  var watcher = Watcher(with_records(), settle: 100ms, mode: :live)
  for _ in 0..3 { _ = watcher.step() }
  expect watcher.step().records == [:kept, :kept] and watcher.safe_cards.size == 2
  watcher
}

test "a folder that's renamed in the middle of a sweep keeps its credit" {
  set_time_limit(120s)
  Fs.files["ssd/2026/old"] = []
  var watcher = recording()
  shown = watcher.board.text()
  with FileInfo = Mover {
    moves: [Move { before_call: each(0..70), from: "ssd/A", to: "ssd/Song 00" }],
  } {
    for _ in 0..2 {
      watcher.sweep_now()
      expect watcher.board.text() == shown
    }
  }
}

test "moving folders within a root changes nothing, wherever and whenever they go" (
  shuffle: Shuffle,
) {
  set_time_limit(120s)
  moves = shuffled(shuffle, first_call: 3 * each(3..20))
  Fs.max_watches = each(none, some(0))
  var watcher = guarding_both()
  shown = watcher.board.text()
  with FileInfo = Mover { moves } {
    for _ in 0..3 {
      watcher.sweep_now()
      expect watcher.board.text() == shown and not watcher.has_jobs
    }
  }
}

test "a folder that leaves in the middle of a sweep raises the alarm at once" {
  set_time_limit(120s)
  Fs.files["ssd/.Trash/old"] = []
  Fs.files["ssd/#recycle/old"] = []
  var watcher = recording()
  moves = [
    Move { before_call: each(0..70), from: "ssd/A", to: each("ssd/.Trash/A", "ssd/#recycle/A") },
  ]
  with FileInfo = Mover { moves } { watcher.follower.sweep() }
  if io.exists("ssd/A") { return }  // The sweep had ended by then.
  watcher.round()
  expect watcher.safe_cards.is_empty() and watcher.board.records[0].status == :at_risk
}

test "renaming that never lets up raises no alarm, and the credit is back once it stops" {
  set_time_limit(120s)
  var watcher = guarding_both()
  (gap, other) = (each(1, 2, 3, 5, 8, 13), each(Slot.first, :archived, :in_song).path)
  moves = List.filled_by(600 / gap, turn => {
    (from, to) = if turn % 2 == 0 { ("ssd/A", other) } else { (other, "ssd/A") }
    Move { before_call: turn * gap, from, to }
  })

  with FileInfo = Mover { moves } {
    for _ in 0..12 {
      watcher.sweep_now()
      expect watcher.safe_cards.has("B")
      expect watcher.board.records.all(line => line.status is not :at_risk)
    }
  }

  for _ in 0..5 { _ = watcher.step() }
  expect watcher.step().records == [:kept, :kept] and watcher.safe_cards.size == 2
}
