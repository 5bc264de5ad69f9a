import ./evidence { Trouble }
import ./inventory { Listing }
import ./made_up { at, fingerprint, hashed, listing, version }

fn recording(clips: [(Text, Str)]) -> Record {
  Record { clips: Map.of(clips, ((path, contents)) => (path, fingerprint(contents))) }
}

// The records are A.1, A.2 and so on.
fn set_of(records: [Record], roots: [Listing]) -> Inventory {
  var shelf = Shelf {}
  for index, record in records {
    shelf.records[RecordName { card: "A", number: "{index + 1}" }] = record
  }

  Inventory { roots: copy roots, shelf }
}

fn guard_of(inventory: Inventory, evidence: Evidence) -> Guard {
  Guard(inventory, Census(inventory), evidence, Timing { now: at(10s), settle: 2s })
}

fn Evidence.find(edit self, file: Version, contents: Str) {
  @record(:hashed(hashed(file, contents)), at(0s))
}

fn files(named: [(Text, Int)]) -> Listing {
  listing(named.map(((path, inode)) => (path, version(inode, 3))))
}

test "a file that's settling or being written puts off the alarm, and one that has failed doesn't" {
  settling = version(2, 3, since: 9s)
  inventory = set_of([recording([("C1", "red")])], [files([("x", 1)]), listing([("y", settling)])])
  var evidence = Evidence()
  evidence.find(version(1, 3), "red")
  guard = guard_of(inventory, evidence)
  expect guard.records[0].status == :checking
    and guard.to_read.is_empty()
    and guard.expires_at == at(11s)

  for (trouble, status) in [
    (Trouble.being_written, Status.checking),
    (Trouble.changed, Status.checking),
    (Trouble.unreadable("bad sector"), Status.at_risk),
    (Trouble.unsaved("no space"), Status.at_risk),
  ] {
    evidence.record(:set_back(settling, trouble), at(12s))
    expect guard_of(inventory, evidence).records[0].status == status
  }
}

test "a record at risk is read for first, by name and then by size, and not where it's no use" {
  records = [recording([("D/C1", "red")]), recording([("D/C2", "tan"), ("lost", "gone")])]
  inventory = set_of(records, [
    files([("x", 1), ("a/C1", 2), ("a/C2", 3)]),
    files([("b/C1", 4), ("y", 5), ("b/C2", 6)]),
  ])
  var evidence = Evidence()
  expect guard_of(inventory, evidence).to_read.map(source => source.path)
    == ["a/C2", "b/C2", "x", "a/C1", "b/C1", "y"]

  evidence.find(version(2, 3), "red")
  evidence.find(version(3, 3), "tan")
  expect guard_of(inventory, evidence).to_read.map(source => source.path) == ["b/C2", "b/C1", "y"]
}

// A small world, in which a file's inode decides its contents, and so hard links agree.
type Inode = Int where 0 <= it < 6
type Content = red | tan | blue
type Folder = List<(Inode, Bool)> where it.size <= 4  // The Bool says whether it's in the trash.
type Contents = List<Content> where it.size <= 3

data World { records: [Contents; 2], roots: [Folder; 3], on_card: Inode, contents: [Content; 6] }

fn World.file(self, inode: Int) -> Version { version(inode, @contents[inode].name.size) }

fn World.inventory(self) -> Inventory {
  var inventory = set_of(
    @records.map(clips => recording(clips.map(clip => (copy clip.name, clip.name)))),
    @roots.map(root => listing(root.map(((inode, is_trash)) => {
      (if is_trash { ".Trash/{inode}" } else { "{inode}" }, @file(inode))
    }))),
  )

  inventory.cards["B"] = listing([("clip", @file(@on_card))])
  inventory
}

fn World.has_two(self, is_copy: fn(Int) -> Bool) -> Bool {
  copies = @roots.map(root => root.filter_map(((inode, is_trash)) => {
    if not is_trash and inode != @on_card and is_copy(inode) { inode } else { none }
  }))

  [(0, 1), (0, 2), (1, 2)].any(((first, second)) => {
    copies[first].any(one => copies[second].any(other => one != other))
  })
}

// The statuses as README.md gives them.
fn World.status(self, clips: [Content], done: Set<Int>) -> Status {
  if clips.is_empty() { return :at_risk }
  if clips.all(clip => @has_two(inode => done.has(inode) and @contents[inode] == clip)) {
    return :kept
  }

  could_be_kept = clips.all(clip => @has_two(inode => {
    if done.has(inode) {
      @contents[inode] == clip
    } else {
      @file(inode).stamp.size == clip.name.size
    }
  }))

  if could_be_kept { :checking } else { :at_risk }
}

// What's said once there's nothing left to read.
fn World.standings(self, clip: Content) -> List<Standing> {
  var said = List<Standing>()
  for root in @roots {
    alike = root.filter(((inode, is_trash)) => not is_trash and @contents[inode] == clip)
    is_first = not said.any(standing => standing is :verified(_))
    said.push(
      if is_first and alike.any(file => file.0 != @on_card) {
        :verified("")
      } else if alike.is_empty() {
        :no_copy
      } else {
        :hard_link
      }
    )
  }

  said
}

test "each record follows the rule as its files are read, and none is left CHECKING" (
  world: World,
) {
  inventory = world.inventory()
  var evidence = Evidence(), done = Set<Int>(), guard = guard_of(inventory, evidence)
  loop {
    expect guard.records.size == 2
      and guard.records.map(plan => (Int(plan.status), plan.name.number)).is_sorted()
    for plan in guard.records {
      expect plan.status
        == world.status(world.records[if plan.name.number == "1" { 0 } else { 1 }], done)
    }

    inode = (guard.to_read.first() else break).version.stamp.id.inode
    expect done.add(inode)
    evidence.find(world.file(inode), world.contents[inode].name)
    guard = guard_of(inventory, evidence)
  }

  for plan in guard.records {
    clips = world.records[if plan.name.number == "1" { 0 } else { 1 }]
    expect plan.status == world.status(clips, Set.of([0, 1, 2, 3, 4, 5]))
    lacking =
      Set.of(clips).keys().filter(clip => not world.has_two(inode => world.contents[inode] == clip))
    expect plan.shortages.map(shortage => shortage.path)
      == lacking.map(clip => copy clip.name).sorted()
    for shortage in plan.shortages {
      clip = Content.from_name(shortage.path) else panic("a clip is named for its contents")
      for root, expected in world.standings(clip) {
        if shortage.standings[root] is :verified(path) {
          inode = path.to_int() else panic("it's not in the trash")
          expect expected is :verified(_) and inventory.roots[root].files.has(path)
          expect world.contents[inode] == clip and inode != world.on_card
        } else {
          expect shortage.standings[root] == expected
        }
      }
    }
  }
}

test "a root whose folders couldn't be traced may have one copy, but no more" {
  var inventory = set_of([recording([("C1", "red")])], [files([]), files([])])
  inventory.roots[1].may_be_incomplete = true
  record = guard_of(inventory, Evidence()).records[0]
  expect record.status == :at_risk and record.shortages[0].standings == [:no_copy, :being_checked]

  var evidence = Evidence()
  evidence.find(version(1, 3), "red")
  root = each(0, 1)
  inventory.roots[root].files["x"] = version(1, 3)
  expect guard_of(inventory, evidence).records[0].status
    == if root == 0 { :checking } else { :at_risk }
}
