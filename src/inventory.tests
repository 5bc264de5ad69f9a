import ./made_up { at, id, stamp, version }

fn scan_of(files: [(Text, Stamp)]) -> Scan { Scan { files: Map.of_pairs(files) } }

test "a file keeps its version when its folder is renamed" {
  var listing = Listing {}
  listing.update(scan_of([("new/a", stamp(1))]), at(0s))
  listing.update(scan_of([("day 1/a", stamp(1))]), at(5s))
  expect listing.files == Map.of_pairs([("day 1/a", version(1))])
}

test "a file whose modification time was put back is still a new version" {
  var listing = Listing {}
  listing.update_file("a", stamp(1), at(0s))
  listing.update_file("a", stamp(1), at(1s))
  expect listing.files["a"] == version(1)
  listing.update_file("a", Stamp { ..stamp(1), changed: FileTime.from_seconds(9) }, at(5s))
  expect listing.files["a"].since == at(5s)
}

test "a file that goes away and comes back is a new version" {
  var listing = Listing {}
  listing.update(scan_of([("a", stamp(1))]), at(0s))
  listing.update_file("a", none, at(1s))
  expect listing.files.is_empty()
  listing.update(scan_of([("a", stamp(1))]), at(2s))
  expect listing.files["a"] == version(1, since: 2s)
}

test "a write renews every hard link to the file, and nothing else" {
  var inventory = Inventory(2)
  for place in [Place.card("A"), :root(0), :root(1)] {
    inventory.listing(place).update(scan_of([("a", stamp(1)), ("b", stamp(2))]), at(0s))
  }

  inventory.renew(Set.of([id(1)]), at(5s))
  for listing in inventory.roots + inventory.cards.values() {
    expect listing.files.values() == [version(1, since: 5s), version(2)]
  }
}

test "a root inside another is nested, and the outer one isn't" {
  outer = Listing { top: id(1), folders: Set.of([id(1), id(2)]) }
  inner = Listing { top: id(2), folders: Set.of([id(2)]) }
  inventory = Inventory { roots: [outer, inner, Listing {}] }
  expect [0, 1, 2].map(root => inventory.is_nested(root)) == [false, true, false]
}
