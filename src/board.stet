// Puts a plan into words: which cards can be wiped, what holds up each of the others, and whether
// the recorded ones still have their copies.
import unicode
import ./candidates { Candidates, Source }
import ./clearance { Verdict, holds_up, right_verdict }
import ./custody { is_kept }
import ./evidence { Evidence, Trouble }
import ./guard { RecordPlan, Standing, Status }
import ./inventory { Inventory, Listing, Unchecked }
import ./plan { CardPlan, ClipPlan, Plan, Prospect }
import ./printing { printable }
import ./record { RecordName }

// What keeps a card from being safe, or a record from being KEPT: a clip that lacks a copy, or a
// part of a card that can't be checked.
pub data Holdup { path: Text, reason: Text }

// The line for a card, or for a name that isn't checked.
pub data Card {
  name: Text,
  verdict: Verdict,
  summary: Text,
  bytes_left: i128,
  holdups: List<Holdup>,
}

// Only a record that's at risk has a list.
pub data RecordLine { name: RecordName, status: Status, summary: Text, holdups: List<Holdup> = [] }

// A card and a record are laid out alike, in the text, on the screen and in the journal.
pub trait Line {
  label(self) -> Text
  badge(self) -> Str
  detail(self) -> Str
  list(self) -> [Holdup]
}

pub Card is Line {
  fn label(self) -> Text { @name }
  fn badge(self) -> Str { headline(@verdict) }
  fn detail(self) -> Str { @summary }
  fn list(self) -> [Holdup] { @holdups }
}

pub RecordLine is Line {
  fn label(self) -> Text { @name.shown() }
  fn badge(self) -> Str { status_word(@status) }
  fn detail(self) -> Str { @summary }
  fn list(self) -> [Holdup] { @holdups }
}

// Every text here is safe to print, whatever the files are named, and so is a record's `shown`
// name.
pub data Board { cards: List<Card> = [], records: List<RecordLine> = [], warnings: List<Text> = [] }

pub table headline(verdict: Verdict) -> Str {
  :safe  => "SAFE TO WIPE"
  :hold  => "DO NOT WIPE"
  :empty => "EMPTY"
}

// Only a safe card gets the words that allow a wipe.
claim every verdict: Verdict { (headline(verdict) == "SAFE TO WIPE") == (verdict is :safe) }

pub table status_word(status: Status) -> Str {
  :at_risk  => "AT RISK"
  :checking => "CHECKING"
  :kept     => "KEPT"
}

claim every status: Status { (status_word(status) == "KEPT") == (status is :kept) }

// Whether this has the name and the verdict of that card, and lists just what holds it up.
pub spec fn Card.shows(self, name: Text, inventory: Inventory, evidence: Evidence) -> Bool {
  opaque
  inventory.cards.get(name) is some(card)
    and @name == printable(name)
    and @verdict == right_verdict(inventory, evidence, name, card)
    and every listed: Text {
      (any holdup in @holdups { holdup.path == listed })
        == ((any path, _ in card.obstacles { listed == obstacle_name(path) })
          or any path, _ in card.files {
            holds_up(inventory, evidence, card, path) and listed == printable(path)
          })
    }
}

// Whether this has that name, and holds it up with no list.
pub spec fn Card.shows_unchecked(self, name: Text) -> Bool {
  opaque
  @name == printable(name) and @verdict is :hold and @holdups.is_empty()
}

// Whether these have every record once, and call just the right ones KEPT.
spec fn show_records(lines: [RecordLine], inventory: Inventory, evidence: Evidence) -> Bool {
  opaque
  shelf = inventory.shelf else return lines.is_empty()
  lines.size == shelf.records.size
    and (every name, _ in shelf.records {
      any line in lines { line.name == name }
    })
    and every line in lines {
      shelf.records.get(line.name) is some(record)
        and (line.status is :kept) == is_kept(inventory, evidence, record)
    }
}

// Whether this shows every card, every unchecked name and every record, and nothing else.
pub spec fn Board.is_right(self, inventory: Inventory, evidence: Evidence) -> Bool {
  opaque
  @cards.size == inventory.cards.size + inventory.unchecked.size
    and show_records(@records, inventory, evidence)
    and (every name, _ in inventory.cards {
      any shown in @cards { shown.shows(name, inventory, evidence) }
    })
    and (every name, _ in inventory.unchecked {
      any shown in @cards { shown.shows_unchecked(name) }
    })
    and every shown in @cards {
      (any name, _ in inventory.cards { shown.shows(name, inventory, evidence) })
        or any name, _ in inventory.unchecked { shown.shows_unchecked(name) }
    }
}

type Facts {
  inventory: read Inventory,
  evidence: read Evidence,
  plan: read Plan,
  root_names: [Text],
}

pub fn Board.new(
  inventory: Inventory,
  evidence: Evidence,
  plan: Plan,
  root_names: [Text],
) -> Board {
  proved require plan.is_right(inventory, evidence)
  claim result.is_right(inventory, evidence)

  facts = Facts { inventory, evidence, plan, root_names }
  var cards = plan.cards.map(card => facts.card(card))
  cards.append(inventory.unchecked.map((name, reason) => unchecked_line(name, reason)))

  // The sort is stable, so the unchecked names follow the cards that are held up.
  cards.sort_by(card => Int(card.verdict))
  Board { cards, records: facts.records(), warnings: facts.warnings() }
}

fn unchecked_line(name: Text, reason: Unchecked) -> Card {
  claim result.shows_unchecked(name)

  summary = match reason {
    :link => "a symbolic link, so it isn't checked"
    :not_folder => "not a folder, so it isn't checked"
    :not_named => "not named, so it isn't checked"
    :no_such_card => "no such card"
  }

  Card { name: printable(name), verdict: :hold, summary, bytes_left: 0, holdups: [] }
}

fn obstacle_name(path: Str) -> Text {
  if path.is_empty() { "(the whole card)" } else { printable(path) }
}

fn Facts.card(self, card: CardPlan) -> Card {
  claim if card.is_right(@inventory, @evidence) { result.shows(card.name, @inventory, @evidence) }

  listing = @inventory.cards[card.name]
  var holdups = listing.obstacles.map((path, reason) => Holdup {
    path: obstacle_name(path),
    reason: "can't be checked: {reason}",
  })

  for at, clip in card.clips {
    invariant every listed: Text {
      (any holdup in holdups { holdup.path == listed })
        == ((any path, _ in listing.obstacles { listed == obstacle_name(path) })
          or any done in card.clips[..at] { listed == printable(done.clip.path) })
    }

    holdups.push(Holdup { path: printable(clip.clip.path), reason: printable(@reason(clip)) })
  }

  prove if card.is_right(@inventory, @evidence) {
    every held in card.clips {
      listing.files.has(held.clip.path) and holds_up(@inventory, @evidence, listing, held.clip.path)
    }
  }

  summary = summarize(card, listing)
  Card {
    name: printable(card.name),
    verdict: card.verdict,
    summary,
    bytes_left: card.bytes_left,
    holdups,
  }
}

fn summarize(card: CardPlan, listing: Listing) -> Text {
  if card.verdict is :empty { return "no clips" }
  if card.only_lacks_record { return "its record can't be saved" }
  if listing.may_be_changing and card.clips.is_empty() and listing.obstacles.is_empty() {
    return "its files may still be changing"
  }

  counts = count_verified(listing.files.size, card.clips.size)
  if listing.obstacles.is_empty() { counts } else { "{counts}, and some of it can't be checked" }
}

fn count_verified(total: Size, lacking: Size) -> Text {
  "{(total - lacking).with_commas()} of {total.with_noun("clip", "clips")} verified twice"
}

fn Facts.reason(self, clip: ClipPlan) -> Text {
  if @evidence.trouble(clip.clip.version) is some(trouble) { return "it {describe(trouble)}" }
  List
    .filled_by(@root_names.size, root => "{@root_names[root]}: {@standing(clip, root)}")
    .join("; ")
}

fn describe(trouble: Trouble) -> Text {
  match trouble {
    :changed => "has changed or moved"
    :being_written => "is still open for writing"
    :unreadable(reason) => "can't be read ({reason})"
    :unsaved(reason) => "couldn't be flushed to its disk ({reason})"
  }
}

// How far one root has got toward having a copy of a clip.
fn Facts.standing(self, clip: ClipPlan, root: Size) -> Text {
  if clip.chosen.first_where(chosen => chosen.credit.root == root) is some(prospect) {
    return @progress(prospect)
  }

  if clip.prospects.any(prospect => prospect.credit.root == root) {
    // With only one chosen, no other root's prospect is independent of it.
    return if clip.chosen.size == 2 { "a spare copy, not checked" } else { "only a hard link" }
  }

  if clip.searching.has(root) { "looking for a copy" } else { @why_missing(clip, root) }
}

fn Facts.progress(self, prospect: Prospect) -> Text {
  backup = prospect.unverified else return "verified"
  trouble = @evidence.trouble(backup.version) else return "being checked"
  "{backup.path} {describe(trouble)}"
}

fn Facts.why_missing(self, clip: ClipPlan, root: Size) -> Text {
  candidates = @plan.candidates[root]
  (size, id) = (clip.clip.version.stamp.size, clip.clip.version.stamp.id)
  if candidates.not_ready_of_size(size) is some(backup) {
    trouble = @evidence.trouble(backup.version) else return "{backup.path} is settling"
    return "{backup.path} {describe(trouble)}"
  }

  if candidates.namesakes_of(clip.clip).any(namesake => namesake.version.stamp.id == id) {
    return "only a hard link"
  }

  if @near_miss(clip.clip, candidates) is some(hint) { "no copy ({hint})" } else { "no copy" }
}

// A file that someone may take for a copy. It may just as well be another clip of the same name.
fn Facts.near_miss(self, clip: Source, candidates: Candidates) -> Text? {
  if candidates.refuted(clip, @evidence) is some(backup) { return "{backup.path} differs" }
  if candidates.obstacle(clip) is some((path, reason)) { return "{path}: {reason}" }

  // Every card has clips of the same names, so only a folder named for this one is worth a mention.
  :card(card) = clip.place else panic("a clip is on a card")
  namesake =
    try candidates.namesakes_of(clip).first_where(source => source.path.split('/').has(card))
  (size, wanted) = (namesake.version.stamp.size, clip.version.stamp.size)
  if size < wanted { return "{namesake.path} is shorter" }
  if size > wanted { "{namesake.path} is longer" } else { none }
}

fn Facts.records(self) -> List<RecordLine> {
  claim if guard.are_right(@plan.records, @inventory, @evidence) {
    show_records(result, @inventory, @evidence)
  }

  @plan.records.map(plan => @record(plan))
}

fn Facts.record(self, plan: RecordPlan) -> RecordLine {
  claim result.name == plan.name and result.status == plan.status

  summary = if plan.clip_count == 0 {
    copy "its record can't be read"
  } else {
    count_verified(plan.clip_count, plan.shortages.size)
  }

  if plan.status is not :at_risk {
    return RecordLine { name: plan.name, status: plan.status, summary }
  }

  // A record has its paths as they're shown already.
  holdups = plan.shortages.map(shortage => {
    by_root = List.filled_by(
      @root_names.size,
      root => "{@root_names[root]}: {standing_words(shortage.standings[root])}",
    )
    Holdup { path: shortage.path, reason: printable(by_root.join("; ")) }
  })

  RecordLine { name: plan.name, status: plan.status, summary, holdups }
}

fn standing_words(standing: Standing) -> Text {
  match standing {
    :verified(path) => "verified as {path}"
    :hard_link => "only a hard link"
    :being_checked => "being checked"
    :no_copy => "no copy"
  }
}

fn Facts.warnings(self) -> List<Text> {
  var warnings = List<Text>()
  for root, listing in @inventory.roots {
    name = @root_names[root]
    if listing.obstacles.get("") is some(reason) {
      warnings.push("{name} can't be read: {reason}")
    } else if @inventory.is_nested(root) {
      warnings.push("{name} is within another backup root, so it doesn't count")
    } else if listing.top is some(top)
        and @inventory.roots[..root].find_where(other => other.top?.device == top.device)
          is some(other) {
      warnings.push("{@root_names[other]} and {name} are on the same disk")
    }
  }

  if @inventory.shelf?.problem is some(problem) { warnings.push(problem) }
  warnings.map(warning => printable(warning))
}

// What to show in place of a board that's out of date.
pub fn Board.unconfirmed(self) -> Board {
  claim result.cards.all(card => card.verdict is :hold)
  claim result.records.all(line => line.status is not :kept)

  summary = "can't be confirmed just now"
  cards = @cards.map(card => Card {
    name: card.name,
    verdict: :hold,
    summary,
    bytes_left: 0,
    holdups: [],
  })

  var records = @records.map(line => {
    RecordLine {
      name: line.name,
      status: if line.status is :at_risk { :at_risk } else { :checking },
      summary,
    }
  })

  records.sort_by(line => guard.record_order(line.status, line.name))
  Board { cards, records, warnings: ["a drive is slow to answer"] }
}

pub fn Board.calls_safe(self, name: Text) -> Bool {
  shown = printable(name)
  @cards.any(card => card.name == shown and card.verdict is :safe)
}

pub fn label_width(lines: [any Line]) -> Int {
  lines.map(line => unicode.display_width(line.label())).max() else 0
}

pub fn padded(name: Str, width: Int) -> Text {
  name + " ".repeat(width - unicode.display_width(name))
}

// The whole board as plain text. The lists come last, so that no long one hides a card or a record.
pub fn Board.text(self) -> Text {
  var text = if @cards.is_empty() { copy "No cards.\n" } else { "" }
  add_lines(edit text, @cards)
  if not @records.is_empty() { text.add("\nRecords:\n") }
  add_lines(edit text, @records)

  add_lists(edit text, @cards, "is held up by")
  add_lists(edit text, @records, "is short of copies")

  if not @warnings.is_empty() { text.add("\n") }
  for warning in @warnings { text.add("Warning: {warning}\n") }
  text
}

fn add_lines(edit text: Text, lines: [any Line]) {
  width = label_width(lines)
  for line in lines {
    text.add("{padded(line.label(), width)}  {line.badge().pad_end(12)}  {line.detail()}\n")
  }
}

fn add_lists(edit text: Text, lines: [any Line], heading: Str) {
  for line in lines {
    if not line.list().is_empty() { text.add("\n{line.label()} {heading}:\n") }
    for holdup in line.list() { text.add("  {holdup.path}  {holdup.reason}\n") }
  }
}
