// Keeps the inventory in step with the disks.
import file_watch
import system
import tasks
import unix
import ./folders { Folders }
import ./inventory { FileId, Inventory, Listing, Place, Shelf }
import ./record { Clips }
import ./recorder { Recorder }
import ./scanning

// A card or a root. Each has its own inotify watch, which Linux ends when the drive is unmounted.
type Followed {
  place: Place,
  top: FileId?,
  needs_scan: Bool = true,
  watch: file_watch.TreeWatch? = none,
  watch_failure: Text? = none,
  changes: List<unix.Change> = [],
}

pub type Follower {
  pub readonly folders: Folders,
  pub readonly inventory: Inventory,
  recorder: Recorder?,
  followed: List<Followed> = [],
  cards_failure: Text? = none,
  written: Set<FileId> = Set(),
}
  // A skipped card is never among those that are judged.
  claim every name, _ in @inventory.cards { not @folders.skips(name) }
  claim every followed in @followed {
    if followed.place is :card(name) { not @folders.skips(name) }
  }

pub fn Follower.new(folders: Folders) -> Follower {
  var inventory = Inventory(folders.roots.size)
  if folders.records is not none { inventory.shelf = Shelf {} }
  Follower { folders, inventory, recorder: Recorder.of(folders) }
}

pub fn Follower.warnings(self) -> List<Text> {
  var warnings = List<Text>()
  if @cards_failure is some(reason) { warnings.push("the cards folder can't be read: {reason}") }
  for followed in @followed {
    if followed.place is :skipped_card(_) { continue }
    reason = followed.watch_failure else continue
    path = @folders.path(followed.place).display()
    warnings.push("changes in {path} are noticed late, since it can't be watched: {reason}")
  }

  warnings
}

// Looks through every card and root again, for the changes that Linux doesn't report, such as one
// made through a hard link elsewhere or by another machine.
pub fn Follower.sweep(edit self) {
  for edit followed in @followed { followed.needs_scan = true }
  _ = @catch_up()

  // Nothing watches the records, so they're read last, after what may be a long scan.
  if edit @recorder is some(recorder) and edit @inventory.shelf is some(shelf) {
    recorder.refresh(edit shelf)
  }
}

// If this fails, the inventory still has no record that serves the card, and so it's held up.
pub fn Follower.save_record(edit self, card: Text, clips: Clips) {
  // A skipped card is never recorded.
  proved require @folders.only.is_empty() or @folders.only.has(card)

  if edit @recorder is some(recorder) and edit @inventory.shelf is some(shelf) {
    recorder.save(edit shelf, card, clips) catch _ {}
  }
}

// Collects Linux's reports of changes for this long. Each watch has its own time limit, so that a
// card isn't taken to be quiet just because another watch kept the thread busy.
pub fn Follower.listen(edit self, time: Duration) {
  claim identical(@inventory, old @inventory)

  tasks.each(edit @followed, (_, followed) => tasks.limit_waits(time, () => {
    followed.listen()
    _ = tasks.sleep(forever)
  }))
}

fn Followed.listen(edit self) {
  while edit @watch is some(watch) {
    batch = watch.next() catch e {
      if tasks.is_canceled() { return }
      (@watch, @watch_failure) = (none, "{e.reason}")
      @changes.push(unix.Change { id: -1, kind: :events_lost })
      return
    }

    changes = batch else return
    if changes.any(change => change.kind is :watch_ended) { @watch = none }
    @changes.append(changes)
  }
}

// Brings the inventory up to date, and returns whether it may have changed. Call `listen` first,
// since a card with no reports is taken to have stayed as it was last seen.
pub fn Follower.catch_up(edit self) -> Bool {
  claim result or identical(@inventory, old @inventory)

  var has_changed = @survey(), written = Set<FileId>()
  for edit followed in @followed {
    has_reports = not followed.changes.is_empty()
    if has_reports or followed.needs_scan {
      followed.catch_up(
        @folders.path(followed.place),
        edit @inventory.listing(followed.place),
        edit written,
      )
      has_changed = true
    }

    if followed.place is :card(name) {
      if @inventory.set_changing(name, has_reports or followed.needs_scan) { has_changed = true }
    }
  }

  if not written.is_empty() { @inventory.renew(written, Clock.monotonic()) }
  @written.add_all(written)
  has_changed
}

// Treats these cards as changing, until they're next found to be quiet.
pub fn Follower.doubt(edit self, cards: Set<Text>) {
  for name in cards { _ = @inventory.set_changing(name, true) }
}

// Returns the files that have been reported as written since the last call.
pub fn Follower.take_written(edit self) -> Set<FileId> { replace(edit @written, Set()) }

spec fn knows_no_files(inventory: Inventory, place: Place) -> Bool {
  match place {
    :card(name) => inventory.cards.get(name) is some(card) and card.files.is_empty()
    :skipped_card(name) => inventory.skipped_cards.get(name) is some(card) and card.files.is_empty()
    :root(root) => inventory.roots.get(root) is some(listing) and listing.files.is_empty()
  }
}

// Starts afresh on each card or root that has arrived or been swapped, and forgets those that have
// gone. A reused card can have the same names, sizes and inode numbers as the one before it.
fn Follower.survey(edit self) -> Bool {
  // Nothing is remembered about a card that has gone, or a path that leads to another folder now.
  claim last Folders.survey(_) returned found
    and (every name, _ in @inventory.cards { found.tops.has(:card(name)) })
    and (every name, _ in @inventory.skipped_cards { found.tops.has(:skipped_card(name)) })
    and every place, top in found.tops {
      (any known in old @followed { known.place == place and known.top == top })
        or knows_no_files(@inventory, place)
    }

  claim last Folders.survey(_) returned found and @inventory.unchecked == found.unchecked
  claim result or identical(@inventory, old @inventory)

  (survey, card_count) = (@folders.survey(), @inventory.card_count())
  var has_changed = survey.failure != @cards_failure
  @followed.retain(followed => survey.tops.get(followed.place) is some(top) and top == followed.top)
  @inventory.cards.retain((name, _) => survey.tops.has(:card(name)))
  @inventory.skipped_cards.retain((name, _) => survey.tops.has(:skipped_card(name)))
  if @inventory.card_count() != card_count { has_changed = true }
  for place, top in survey.tops {
    invariant every followed in @followed {
      not _rest.has(followed.place) or any known in old @followed {
        known.place == followed.place and survey.tops[followed.place] == known.top
      }
    }

    invariant every done, its_top in survey.tops {
      _rest.has(done)
        or (any known in old @followed { known.place == done and known.top == its_top })
        or knows_no_files(@inventory, done)
    }

    if @followed.any(followed => followed.place == place) { continue }
    @followed.push(Followed { place, top })
    @inventory.listing(place) = Listing {}
    has_changed = true
  }

  if survey.unchecked != @inventory.unchecked {
    (@inventory.unchecked, has_changed) = (survey.unchecked, true)
  }

  @cards_failure = survey.failure
  has_changed
}

// Adds the files that were written to `written`. A write needn't change a stamp, as on a FAT disk
// when a copier puts the time back, so the report of one is believed over the stamp.
fn Followed.catch_up(edit self, top: Path, edit listing: Listing, edit written: Set<FileId>) {
  var paths = Set<Text>(), written_paths = Set<Text>()
  for change in replace(edit @changes, []) {
    path = system.decode_file_name(change.name)
    match change.kind {
      // Anything may have been written, so nothing that's known about these files still counts.
      :events_lost | :watch_ended => (listing, @needs_scan) = (Listing {}, true)
      :unreadable => @needs_scan = true
      :written | :closed_after_write => if not change.was_listed { written_paths.add(path) }
      :created | :removed | :metadata_changed | :moved_away | :moved_here => {}
    }

    // A file that was listed in a folder that had moved needn't have changed, and the folder may
    // have moved again since.
    is_about_folder = change.is_folder or change.was_listed or path.is_empty()
    if is_about_folder { @needs_scan = true } else { paths.add(path) }
  }

  // A path may have led to one file when it was written, and lead to another by now.
  add_ids(edit written, listing, written_paths)
  if @needs_scan or not update_files(top, edit listing, paths.keys()) { @scan(top, edit listing) }
  add_ids(edit written, listing, written_paths)
}

fn add_ids(edit ids: Set<FileId>, listing: Listing, paths: Set<Text>) {
  for path in paths {
    if listing.files.get(path) is some(version) { ids.add(version.stamp.id) }
  }
}

// Returns false if it takes a whole scan to say what has happened to these paths.
fn update_files(top: Path, edit listing: Listing, paths: [Text]) -> Bool {
  stamps = scanning.stamps(top, paths) catch _ { return false }

  now = Clock.monotonic()
  for index, path in paths { listing.update_file(path, stamps[index], now) }
  true
}

fn Followed.scan(edit self, top: Path, edit listing: Listing) {
  // The watch starts first, so that no change can fall between the two.
  if @watch is none and @top is not none {
    @watch_failure = none
    @watch = some(file_watch.watch_tree(top, [])) catch e {
      @watch_failure = "{e.reason}"
      none
    }
  }

  if @place is :root(_) {
    listing.update(scanning.scan_root(top), Clock.monotonic())
    @needs_scan = listing.may_be_incomplete
  } else {
    // A rename in mid-scan isn't always reported, so a card is scanned until two scans agree.
    found = scanning.scan_card(top)
    @needs_scan = not listing.agrees_with(found)
    listing.update(found, Clock.monotonic())
  }
}
