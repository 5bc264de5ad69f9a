// The folders that the operator named, and the cards that are in one of them.
import file_details
import io
import ./inventory { FileId, Place, Unchecked }
import ./scanning

pub data Folders {
  cards: Path,
  roots: List<Path>,
  records: Path? = none,
  only: Set<Text> = Set(),  // the cards that were named with --only
}

pub fn Folders.skips(self, card: Text) -> Bool { not @only.is_empty() and not @only.has(card) }

pub fn Folders.path(self, place: Place) -> Path {
  match place {
    :card(name) | :skipped_card(name) => "{@cards}/{name}"
    :root(root) => @roots[root]
  }
}

// Short names for the board, unless two would be alike.
pub fn Folders.root_names(self) -> List<Text> {
  paths = @roots.map(root => root.display())
  names =
    paths.map(path => copy (path.split('/').filter(part => not part.is_empty()).last() else "/"))
  if Set.of(names).size == names.size { names } else { paths }
}

// Says what's wrong if two of the folders aren't separate. They needn't exist yet.
pub fn Folders.overlap(self) -> Text? {
  for index, root in @roots {
    if is_seen_within(@cards, root) {
      return "the cards folder is within the backup root {root.display()}"
    }

    for other_index, other in @roots {
      if index != other_index and is_seen_within(root, other) {
        return "the backup root {root.display()} is the same as {other.display()}, or within it"
      }
    }
  }

  none
}

// Names the cards folder or the root that a path is within, if there is one. It needn't exist yet.
pub fn Folders.around(self, path: Path) -> Text? {
  // This fails if the path itself can't be placed, which mustn't pass for being somewhere else.
  _ = io.is_within(path, path)
  for root in @roots {
    if lies_within(path, root) { return "the backup root {root.display()}" }
  }

  if lies_within(path, @cards) { "the cards folder" } else { none }
}

// What's there can't be within what isn't. Trying to place a drive that has just been unplugged
// would log a denial across the live board.
fn lies_within(path: Path, folder: Path) -> Bool {
  (io.exists(folder) or not io.exists(path)) and is_seen_within(path, folder)
}

// Placing a path whose parent is missing takes a look above it, which the limits in package.stet
// deny. If it turns out to overlap once it's there, the inventory sees that, and gives no credit.
fn is_seen_within(path: Path, folder: Path) -> Bool {
  io.is_within(path, folder) catch io.Error { reason: :denied, .. } { false }
}

// Each card and root, with the folder that its path leads to now, if that can be found out. A mount
// changes the folder, and Linux reports that to no watch.
pub data Survey {
  tops: Map<Place, FileId?> = Map(),
  unchecked: Map<Text, Unchecked> = Map(),
  failure: Text? = none,
}

pub fn Folders.survey(self) -> Survey {
  // With --only, no other card is passed on to be judged, and each name gets a line.
  claim every name: Text {
    if result.tops.has(:card(name)) { @only.is_empty() or @only.has(name) }
  }

  claim every name in @only { result.tops.has(:card(name)) or result.unchecked.has(name) }

  var survey = Survey {}
  for root, path in @roots {
    metadata = file_details.metadata(path, true) catch _ { none }
    survey.tops[:root(root)] = metadata.map(found => scanning.id_of(found))
  }

  @add_cards(edit survey) catch e { survey.failure = "{e.reason}" }
  survey.add_missing(@only)
  survey
}

// Gives a line to each of these names that would have none.
fn Survey.add_missing(edit self, names: Set<Text>) {
  claim every name: Text {
    @unchecked.has(name)
      == ((old @unchecked).has(name) or (names.has(name) and not @tops.has(:card(name))))
  }

  missing = names.filter(name => not @tops.has(:card(name)) and not @unchecked.has(name))
  if missing.is_empty() { return }

  for name in missing { @unchecked[name] = :no_such_card }
  @unchecked = Map.of(@unchecked.keys().sorted(), name => (name, @unchecked[name]))
}

fn Folders.add_cards(self, edit survey: Survey) {
  // No name that was listed is left out, whatever looking it up says, unless a root is below it.
  claim if succeeds {
    last io.list_names(_) returned names and every name in names {
      survey.tops.has(:card(name)) or survey.unchecked.has(name) or holds_a_root(name) returned true
    }
  }

  real_cards = io.real_path(@cards)
  real_roots = @roots.filter_map(root => some(io.real_path(root)) catch _ { none })
  for name in io.list_names(@cards) {
    // A name that can't be looked up may be a failing card, or footage that has just been renamed.
    // It's taken for a card, and its scan will say what's wrong.
    place: Place = if @skips(name) { :skipped_card(name) } else { :card(name) }
    metadata = file_details.metadata(@path(place), false) catch _ { none }
    if metadata is some(found) and found.kind is not :folder {
      survey.unchecked[name] = if found.kind is :link { :link } else { :not_folder }
    } else if not holds_a_root(name, real_cards, real_roots) {
      survey.tops[place] = metadata.map(folder => scanning.id_of(folder))
      if place is :skipped_card(_) { survey.unchecked[name] = :not_named }
    }
  }
}

// A desktop mounts the backup drives beside the cards.
fn holds_a_root(name: Text, real_cards: Str, real_roots: [Text]) -> Bool {
  prefix = "{real_cards.trim_suffix("/")}/{name}/"
  real_roots.any(root => "{root}/".starts_with(prefix))
}
