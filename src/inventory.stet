// What is known to be in the cards folder, on each card, under each backup root and in the records.
import system { FileTime }
import ./record { Clips, RecordName }

// All the hard links to a file have the same id.
pub data FileId { device: Int, inode: Int }

// What the system says about a file. A program can put `modified` back, but not `changed`.
pub data Stamp { id: FileId, size: Size, modified: FileTime, changed: FileTime }

// A file, for as long as nothing is seen to happen to it. Whatever is learned about a file is
// learned about one version. `since` is when that was first seen, so a file that's rewritten, or
// goes away and comes back, is a new version even if its stamp is the same.
pub data Version { stamp: Stamp, since: MonotonicTime }

// The result of looking through a folder. Its paths are relative to that folder.
pub data Scan {
  top: FileId? = none,
  folders: Set<FileId> = Set(),
  files: Map<Text, Stamp> = Map(),
  // What couldn't be read, or isn't a regular file, each with the reason.
  obstacles: Map<Text, Text> = Map(),
  // Whether a root's folders were still being moved at the last look, so one may have been missed.
  may_be_incomplete: Bool = false,
}

// Like a Scan, but kept up to date, and with a version for each file.
pub data Listing {
  top: FileId? = none,
  folders: Set<FileId> = Set(),
  files: Map<Text, Version> = Map(),
  obstacles: Map<Text, Text> = Map(),
  may_be_incomplete: Bool = false,
  // Whether a card has yet to be quiet for a round. Until then, a file that was renamed while the
  // card was looked through may have been missed under both of its names.
  may_be_changing: Bool = false,
}

// Backup roots are numbered in the order of the command line.
pub type Place = card(Text) | skipped_card(Text) | root(Size)

// Why a name on the board is never checked, though there may be footage behind it.
pub type Unchecked = link | not_folder | not_named | no_such_card

// One that can't be read has no clips.
pub data Record { clips: Clips = Map(), is_flushed: Bool = false }

// Whether a card with these clips needs no other record.
pub fn Record.serves(self, clips: Clips) -> Bool {
  claim result == (@is_flushed and every path, clip in clips { @clips.get(path) == clip })

  @is_flushed and clips.all((path, clip) => @clips.get(path) == clip)
}

// What's in the records folder. While that has a problem, this may be out of date, or not yet
// flushed.
pub data Shelf { records: Map<RecordName, Record> = Map(), problem: Text? = none }

pub data Inventory {
  cards: Map<Text, Listing> = Map(),
  // These are never read or judged. They're listed so that no hard link to one passes for a copy.
  skipped_cards: Map<Text, Listing> = Map(),
  unchecked: Map<Text, Unchecked> = Map(),  // in order of name
  roots: List<Listing>,
  shelf: Shelf? = none,  // none if no records are kept
}

pub fn Inventory.new(root_count: Size) -> Inventory {
  Inventory { roots: List.filled(root_count, Listing {}) }
}

// Takes a new scan. Files are recognized by their stamps, so renaming a folder keeps their
// versions.
pub fn Listing.update(edit self, scan: Scan, now: MonotonicTime) {
  claim every path: Text { @files.get(path)?.stamp == scan.files.get(path) }
  claim every _, version in @files {
    version.since == now or any _, earlier in old @files { earlier == version }
  }

  // A version that was superseded under one of a file's names doesn't come back through another.
  claim every _, version in @files, _, earlier in old @files {
    if earlier.stamp == version.stamp { earlier.since <= version.since }
  }

  claim @obstacles == scan.obstacles and @top == scan.top and @folders == scan.folders

  var known = Map<Stamp, Version>()
  for _, version in @files {
    invariant every stamp, kept in known {
      kept.stamp == stamp and any _, earlier in @files { earlier == kept }
    }

    invariant every path, seen in @files {
      _rest.has(path) or (known.get(seen.stamp) is some(kept) and seen.since <= kept.since)
    }

    // Hard links may have been seen at different times, and only the latest is sure to be right.
    if known.get(version.stamp) is some(link) and link.since >= version.since { continue }
    known[version.stamp] = version
  }

  var files = Map<Text, Version>()
  for path, stamp in scan.files {
    files[path] = known.get(stamp) else Version { stamp, since: now }
  }

  Scan { top, folders, obstacles, may_be_incomplete, .. } = scan
  self = Listing { top, folders, files, obstacles, may_be_incomplete }
}

// Whether a scan is of the same folder, and has found files of just the same names.
pub fn Listing.agrees_with(self, scan: Scan) -> Bool {
  @top == scan.top
    and @files.size == scan.files.size
    and @files.all((path, _) => scan.files.has(path))
}

// Records what's at one path now, which is none if it's gone.
pub fn Listing.update_file(edit self, path: Str, found: Stamp?, now: MonotonicTime) {
  claim @files.get(path)?.stamp == found
  claim if @files.get(path) is some(version) {
    version.since == now or (old @files).get(path) == version
  }

  claim every other: Text {
    other == path
      or (@files.get(other) == (old @files).get(other)
        and @obstacles.get(other) == (old @obstacles).get(other))
  }

  @obstacles.swap_remove(path)
  if found is some(stamp) {
    if @files.get(path)?.stamp != stamp { @files[path] = Version { stamp, since: now } }
  } else {
    @files.swap_remove(path)
  }
}

spec fn is_renewed(listing: Listing, written: Set<FileId>, now: MonotonicTime) -> Bool {
  every _, version in listing.files {
    if written.has(version.stamp.id) { version.since == now }
  }
}

// Gives these files new versions, under all of their names.
pub fn Listing.renew(edit self, written: Set<FileId>, now: MonotonicTime) {
  claim is_renewed(self, written, now)

  for _, edit version in @files {
    if written.has(version.stamp.id) { version.since = now }
  }
}

// A write through one hard link changes all the others, wherever they are.
pub fn Inventory.renew(edit self, written: Set<FileId>, now: MonotonicTime) {
  claim every _, card in @cards { is_renewed(card, written, now) }
  claim every root in @roots { is_renewed(root, written, now) }

  for _, edit card in @cards { card.renew(written, now) }
  for edit root in @roots { root.renew(written, now) }
}

pub fn Inventory.card_count(self) -> Int { @cards.size + @skipped_cards.size }

// A card that's new to the inventory starts out empty.
pub fn Inventory.listing(edit self, place: Place) -> edit Listing {
  match place {
    :card(name) => @cards.get_or_insert(name, Listing {})
    :skipped_card(name) => @skipped_cards.get_or_insert(name, Listing {})
    :root(root) => @roots[root]
  }
}

// Returns whether that's news.
pub fn Inventory.set_changing(edit self, card: Str, may_be_changing: Bool) -> Bool {
  claim result or identical(self, old self)

  if @cards[card].may_be_changing == may_be_changing { return false }
  @cards[card].may_be_changing = may_be_changing
  true
}

pub fn Inventory.versions(self) -> Set<Version> {
  var versions = Set<Version>()
  for _, card in @cards { versions.extend(card.files.values()) }
  for root in @roots { versions.extend(root.files.values()) }
  versions
}

// Whether a root is another root, or lies inside one, as a link or a bind mount can arrange.
pub fn Inventory.is_nested(self, root: Size) -> Bool {
  require root < @roots.size
  claim result == any other in 0..@roots.size {
    other != root and @roots[root].top is some(top) and @roots[other].folders.has(top)
  }

  top = @roots[root].top else return false
  for other, listing in @roots {
    if other != root and listing.folders.has(top) { return true }
  }

  false
}
