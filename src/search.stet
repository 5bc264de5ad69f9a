// Finds the files under one root that are, or may be, copies of recorded clips. This only decides
// what's read and what's said of a clip that lacks copies, so it never makes a record KEPT.
import ./candidates { Source, Timing, name_in }
import ./clearance { Census, Credit }
import ./custody { add_credit }
import ./evidence { Evidence }
import ./inventory { Listing, Version }
import ./record { Fingerprint }
import ./trash { is_in_trash }

pub type Search {
  // The path of one copy of each clip.
  verified: Map<Fingerprint, Text> = Map(),
  linked_to_cards: Set<Fingerprint> = Set(),
  // The credits that files would give if they matched, which are settling or waiting to be read.
  waiting: Map<Size, List<Credit>> = Map(),
  // These are ready to be read, and each is handed out once.
  by_name: Map<(Text, Size), List<Source>> = Map(),
  by_size: Map<Size, List<Source>> = Map(),
  // Whether a copy may be in a folder that has been missed, because it keeps being renamed.
  pub readonly may_be_incomplete: Bool,
  // When the next file that isn't ready will be.
  pub readonly changes_at: MonotonicTime = MonotonicTime.distant_future(),
}

pub fn Search.new(
  root: Size,
  listing: Listing,
  sizes: Set<Size>,
  census: Census,
  evidence: Evidence,
  timing: Timing,
) -> Search {
  var found = Search { may_be_incomplete: listing.may_be_incomplete }
  for path, version in listing.files {
    size = version.stamp.size
    if not sizes.has(size) or is_in_trash(path) { continue }

    // A hard link to a card's file gives no credit. It's only read so that the board can name it.
    is_backup = census.has_backup(root, version)
    if not is_backup and not census.has_card_link(root, version) { continue }
    if evidence.backup_prints.get(version) is some(print) {
      if is_backup {
        _ = found.verified.get_or_insert(print, path)
      } else {
        found.linked_to_cards.add(print)
      }

      continue
    }

    if is_backup and not has_disk_fault(version, evidence) {
      add_credit(edit found.waiting.get_or_insert(size, []), Credit { root, backup: version })
    }

    ready_at = timing.ready_at(version, evidence)
    if ready_at > timing.now {
      found.changes_at = min(found.changes_at, ready_at)
    } else {
      source = Source { place: :root(root), path, version }
      found.by_name.get_or_insert((name_in(path), size), []).push(source)
      found.by_size.get_or_insert(size, []).push(source)
    }
  }

  found
}

// A copy with a bad sector is tried again and again, and mustn't put off the alarm meanwhile.
fn has_disk_fault(version: Version, evidence: Evidence) -> Bool {
  evidence.trouble(version) is some(:unreadable(_) | :unsaved(_))
}

pub fn Search.path_of(self, clip: Fingerprint) -> Text? { @verified.get(clip) }

pub fn Search.has_card_link(self, clip: Fingerprint) -> Bool { @linked_to_cards.has(clip) }

pub fn Search.waiting_of_size(self, size: Size) -> [Credit] {
  if @waiting.get(size) is some(credits) { credits[..] } else { [] }
}

pub fn Search.take_namesakes(edit self, path: Str, size: Size) -> List<Source> {
  @by_name.swap_remove((name_in(path), size)) else []
}

pub fn Search.take_of_size(edit self, size: Size) -> List<Source> {
  @by_size.swap_remove(size) else []
}
