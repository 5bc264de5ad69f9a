// Keeps the inventory in step with the disks. Its calls on files are made by other threads, so a
// drive that hangs doesn't freeze the board.
import cores
import ./folders { Folders }
import ./inventory { FileId, Inventory, Listing, Place }
import ./scanning

type Followed { place: Place, top: FileId?, needs_scan: Bool = true }

pub type Follower {
  folders: Folders,
  pub readonly inventory: Inventory,
  followed: List<Followed> = [],
  cards_failure: Text? = none,
}

pub fn Follower.new(folders: Folders) -> Follower {
  Follower { folders, inventory: Inventory(folders.roots.size) }
}

pub fn Follower.warnings(self) -> List<Text> {
  reason = @cards_failure else return []
  ["the cards folder can't be read: {reason}"]
}

// Looks through every card and root again.
pub fn Follower.sweep(edit self) {
  for edit followed in @followed { followed.needs_scan = true }
  _ = @catch_up()
}

// Brings the inventory up to date, and returns whether it may have changed.
pub fn Follower.catch_up(edit self) -> Bool {
  var has_changed = @survey()
  for edit followed in @followed {
    if not followed.needs_scan { continue }
    followed.scan(@folders.path(followed.place), edit @inventory.listing(followed.place))
    has_changed = true
  }

  has_changed
}

// Starts afresh on each card or root that has arrived or been swapped, and forgets those that have
// gone. A reused card can have the same names, sizes and inode numbers as the one before it.
fn Follower.survey(edit self) -> Bool {
  folders = @folders
  survey = cores.without_blocking(() => folders.survey())
  has_changed = survey.failure != @cards_failure or survey.tops.size != @followed.size
  @cards_failure = survey.failure
  @followed.retain(followed => survey.tops.get(followed.place) is some(top) and top == followed.top)
  @inventory.cards.retain((name, _) => survey.tops.has(:card(name)))
  for place, top in survey.tops {
    if @followed.any(followed => followed.place == place) { continue }
    @followed.push(Followed { place, top })
    @inventory.listing(place) = Listing {}
  }

  has_changed
}

fn Followed.scan(edit self, path: Path, edit listing: Listing) {
  found = cores.without_blocking(() => scanning.scan(path))
  listing.update(found, Clock.monotonic())
  @needs_scan = false
}
