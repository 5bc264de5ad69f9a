// Decides whether a card may be wiped. Nothing else does.
import ./evidence { Evidence }
import ./inventory { FileId, Inventory, Listing, Record, Shelf, Version }
import ./printing { printable }
import ./record { Clips }
import ./trash { is_in_trash }

pub type Verdict = safe | hold | empty

// A verified copy of some clip, and the root that it's under.
pub data Credit { root: Size, backup: Version }

// An index of one Inventory, by what the rule asks of it.
pub type Census {
  pub readonly inventory: ProofOnly<Inventory>,
  on_cards: Set<FileId>,
  on_skipped_cards: Set<FileId>,
  in_nested_trash: Set<FileId>,
  under_roots: List<Set<Version>>,
  shelf: read Shelf?,
}
  claim identical(@shelf, @inventory.shelf)
  claim @under_roots.size == @inventory.roots.size
  claim every id: FileId { @on_cards.has(id) == is_on_a_card(@inventory.cards, id) }
  claim every id: FileId {
    @on_skipped_cards.has(id) == is_on_a_card(@inventory.skipped_cards, id)
  }
  claim every id: FileId {
    @in_nested_trash.has(id) == is_in_nested_trash(@inventory, id)
  }
  claim every root in 0..@under_roots.size, version: Version {
    @under_roots[root].has(version)
      == (not @inventory.is_nested(root) and keeps(@inventory.roots[root], version))
  }

// Whether a root would still have this file once its trash was emptied.
pub spec fn keeps(root: Listing, version: Version) -> Bool {
  opaque
  any path, listed in root.files { listed == version and not is_in_trash(path) }
}

spec fn holds(listing: Listing, id: FileId) -> Bool {
  any _, listed in listing.files { listed.stamp.id == id }
}

spec fn is_on_a_card(cards: Map<Text, Listing>, id: FileId) -> Bool {
  any _, card in cards { holds(card, id) }
}

// To the root around it, a nested root's trash looks like an ordinary folder.
spec fn is_in_nested_trash(inventory: Inventory, id: FileId) -> Bool {
  opaque
  any root in 0..inventory.roots.size {
    inventory.is_nested(root) and has_in_trash(inventory.roots[root], id)
  }
}

spec fn has_in_trash(root: Listing, id: FileId) -> Bool {
  opaque
  any path, listed in root.files { listed.stamp.id == id and is_in_trash(path) }
}

// Whether this file is under this root now, and would outlast the wiping of every card and the
// emptying of the trash.
pub spec fn is_backup(inventory: Inventory, root: Int, backup: Version) -> Bool {
  0 <= root < inventory.roots.size
    and not inventory.is_nested(root)
    and keeps(inventory.roots[root], backup)
    and not is_on_a_card(inventory.cards, backup.stamp.id)
    and not is_on_a_card(inventory.skipped_cards, backup.stamp.id)
    and not is_in_nested_trash(inventory, backup.stamp.id)
}

// The rule, as SPEC.md gives it.
spec fn has_two_copies(inventory: Inventory, evidence: Evidence, clip: Version) -> Bool {
  any one in evidence.matches_of(clip), other in evidence.matches_of(clip) {
    one.stamp.id != other.stamp.id
      and any first in 0..inventory.roots.size, second in 0..inventory.roots.size {
        first != second and is_backup(inventory, first, one) and is_backup(inventory, second, other)
      }
  }
}

// Whether the file at this path is a clip that holds up its card.
pub spec fn holds_up(inventory: Inventory, evidence: Evidence, card: Listing, path: Text) -> Bool {
  card.files.get(path) is some(clip) and not has_two_copies(inventory, evidence, clip)
}

// Whether one flushed record of this card's name has a line for each of its clips.
spec fn is_recorded(shelf: Shelf, evidence: Evidence, name: Text, card: Listing) -> Bool {
  opaque
  shelf.problem is none and any record_name, record in shelf.records {
    record_name.card == name and record.is_flushed and has_lines(record, evidence, card)
  }
}

spec fn has_lines(record: Record, evidence: Evidence, card: Listing) -> Bool {
  every path, clip in card.files {
    evidence.clip_prints.has(clip)
      and record.clips.get(printable(path)) == evidence.clip_prints.get(clip)
  }
}

// A card with no files isn't called safe, since that's also how one that isn't mounted looks.
pub spec fn right_verdict(
  inventory: Inventory,
  evidence: Evidence,
  name: Text,
  card: Listing,
) -> Verdict {
  if card.may_be_changing or not card.obstacles.is_empty() { return :hold }
  if card.files.is_empty() { return :empty }
  if inventory.shelf is some(shelf) and not is_recorded(shelf, evidence, name, card) {
    return :hold
  }

  if every _, clip in card.files { has_two_copies(inventory, evidence, clip) } {
    :safe
  } else {
    :hold
  }
}

pub fn Census.new(inventory: Inventory) -> Census {
  claim identical(result.inventory, inventory)

  var under_roots = List<Set<Version>>()
  for root, listing in inventory.roots {
    under_roots.push(if inventory.is_nested(root) { Set() } else { kept_in(listing) })
  }

  Census {
    inventory: proof_only(inventory),
    on_cards: ids_on_cards(inventory.cards),
    on_skipped_cards: ids_on_cards(inventory.skipped_cards),
    in_nested_trash: ids_in_nested_trash(inventory),
    under_roots,
    shelf: inventory.shelf,
  }
}

fn ids_in_nested_trash(inventory: Inventory) -> Set<FileId> {
  claim every id: FileId { result.has(id) == is_in_nested_trash(inventory, id) }

  var ids = Set<FileId>()
  for root, listing in inventory.roots {
    invariant every id: FileId {
      ids.has(id) == any done in 0..root {
        inventory.is_nested(done) and has_in_trash(inventory.roots[done], id)
      }
    }

    if inventory.is_nested(root) { ids.add_all(ids_in_trash(listing)) }
  }

  ids
}

fn ids_in_trash(root: Listing) -> Set<FileId> {
  claim every id: FileId { result.has(id) == has_in_trash(root, id) }

  var ids = Set<FileId>()
  for path, version in root.files {
    if is_in_trash(path) { ids.add(version.stamp.id) }
  }

  ids
}

fn ids_on_cards(cards: Map<Text, Listing>) -> Set<FileId> {
  claim every id: FileId { result.has(id) == is_on_a_card(cards, id) }

  var ids = Set<FileId>()
  for _, card in cards {
    invariant every id: FileId {
      ids.has(id) == any name, done in cards { not _rest.has(name) and holds(done, id) }
    }

    ids.add_all(ids_in(card))
  }

  ids
}

fn ids_in(listing: Listing) -> Set<FileId> {
  claim every id: FileId { result.has(id) == holds(listing, id) }

  Set.of(listing.files.map((_, version) => version.stamp.id))
}

fn kept_in(root: Listing) -> Set<Version> {
  claim every version: Version { result.has(version) == keeps(root, version) }

  var kept = Set<Version>()
  for path, version in root.files {
    if not is_in_trash(path) { kept.add(version) }
  }

  kept
}

pub fn Census.root_count(self) -> Size { @under_roots.size }

pub fn Census.has_backup(self, root: Size, backup: Version) -> Bool {
  @under_roots[root].has(backup)
    and not @on_cards.has(backup.stamp.id)
    and not @on_skipped_cards.has(backup.stamp.id)
    and not @in_nested_trash.has(backup.stamp.id)
}

// Whether this file is under this root, but is a hard link to one on a card that may be read.
pub fn Census.has_card_link(self, root: Size, file: Version) -> Bool {
  @under_roots[root].has(file) and @on_cards.has(file.stamp.id)
}

pub fn Census.credits(self, evidence: Evidence, clip: Version) -> List<Credit> {
  claim every credit: Credit {
    result.has(credit)
      == (credit.root < @under_roots.size
        and evidence.matches_of(clip).has(credit.backup)
        and @has_backup(credit.root, credit.backup))
  }

  var credits = List<Credit>()
  for root in 0..@under_roots.size {
    for backup in evidence.matches_of(clip) {
      if @has_backup(root, backup) { credits.push(Credit { root, backup }) }
    }
  }

  credits
}

pub fn Credit.is_independent_of(self, other: Credit) -> Bool {
  @root != other.root and @backup.stamp.id != other.backup.stamp.id
}

pub fn has_independent_pair(credits: [Credit]) -> Bool {
  credits.any(one => credits.any(other => one.is_independent_of(other)))
}

pub fn Census.is_backed_up(self, evidence: Evidence, clip: Version) -> Bool {
  claim result == has_two_copies(@inventory, evidence, clip)

  credits = @credits(evidence, clip)
  prove every root in 0..@under_roots.size, backup in evidence.matches_of(clip) {
    if is_backup(@inventory, root, backup) { credits.has(Credit { root, backup }) }
  }

  has_independent_pair(credits)
}

fn has_record(shelf: Shelf, evidence: Evidence, name: Text, card: Listing) -> Bool {
  claim result == is_recorded(shelf, evidence, name, card)

  shelf.problem is none and shelf.records.any((record_name, record) => {
    record_name.card == name and record.is_flushed and card.files.all((path, clip) => {
      evidence.clip_prints.get(clip) is some(print) and record.clips.get(printable(path)) == print
    })
  })
}

// What to save for a card that only lacks its record.
pub fn clips_to_record(evidence: Evidence, card: Listing) -> Clips {
  var clips = Clips()
  for path, clip in card.files {
    clips[printable(path)] =
      evidence.clip_prints.get(clip) else panic("a match gives a fingerprint")
  }

  clips
}

pub data Judgment { verdict: Verdict, held_up_by: List<Text>, only_lacks_record: Bool = false }

pub spec fn Judgment.is_right(
  self,
  inventory: Inventory,
  evidence: Evidence,
  name: Text,
  card: Listing,
) -> Bool {
  @verdict == right_verdict(inventory, evidence, name, card) and every path: Text {
    @held_up_by.has(path) == holds_up(inventory, evidence, card, path)
  }
}

pub fn Census.judge(self, evidence: Evidence, name: Text, card: Listing) -> Judgment {
  claim result.is_right(@inventory, evidence, name, card)

  var held_up_by = List<Text>()
  for path, clip in card.files {
    if not @is_backed_up(evidence, clip) { held_up_by.push(path) }
  }

  prove if not held_up_by.is_empty() { held_up_by.has(held_up_by[0]) }
  is_known_in_full = card.obstacles.is_empty() and not card.may_be_changing
  if not held_up_by.is_empty() or not is_known_in_full {
    return Judgment { verdict: :hold, held_up_by }
  }

  if card.files.is_empty() { return Judgment { verdict: :empty, held_up_by } }

  only_lacks_record = @shelf is some(shelf) and not has_record(shelf, evidence, name, card)
  Judgment { verdict: if only_lacks_record { :hold } else { :safe }, held_up_by, only_lacks_record }
}

// The harm: a safe card is wiped and the trash is emptied. Then any one root is lost, or any one
// file under all of its names. Each clip must survive either of those.
pub proof fn one_mishap_loses_no_clip(
  inventory: Inventory,
  evidence: Evidence,
  name: Text,
  lost_root: Int,
  lost_file: FileId,
) {
  require inventory.cards.has(name)
  claim if Census(inventory).judge(evidence, name, inventory.cards[name]).verdict is :safe {
    every _, clip in inventory.cards[name].files {
      (any kept in evidence.matches_of(clip), root in 0..inventory.roots.size {
        root != lost_root and keeps(inventory.roots[root], kept) and kept.stamp.id != clip.stamp.id
      })
        and any kept in evidence.matches_of(clip), root in 0..inventory.roots.size {
          kept.stamp.id != lost_file
            and keeps(inventory.roots[root], kept)
            and kept.stamp.id != clip.stamp.id
        }
    }
  }
}
