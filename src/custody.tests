import ./inventory { Listing }
import ./made_up { at, fingerprint, hashed, id, listing, version }

// Each of these files has been found to hold the clip.
fn found_in(inodes: [Int]) -> Evidence {
  var evidence = Evidence()
  for inode in inodes {
    evidence.record(:hashed(hashed(version(inode, 3), "red")), at(0s))
  }

  evidence
}

fn holding(inodes: [Int]) -> Listing {
  listing(inodes.map(inode => ("{inode}", version(inode, 3))))
}

fn has_two(inventory: Inventory, evidence: Evidence) -> Bool {
  Custody(Census(inventory), evidence).has_two_copies(fingerprint("red"))
}

type Inode = Int where 0 <= it < 4

test "a recorded clip needs two different files under two roots" (
  roots: [List<Inode>; 3],
  matches: List<Inode>,
) {
  inventory = Inventory { roots: roots.map(inodes => holding(inodes.map(inode => Int(inode)))) }
  expected = [(0, 1), (0, 2), (1, 2)].any(((first, second)) => {
    roots[first].any(one => roots[second].any(other => {
      one != other and matches.has(one) and matches.has(other)
    }))
  })

  expect has_two(inventory, found_in(matches.map(inode => Int(inode)))) == expected
}

test "a copy doesn't count once it's changed, in the trash, on a card or in a nested root" {
  var inventory = Inventory { roots: [holding([1]), holding([2])] }
  expect has_two(inventory, found_in([1, 2]))
  match each(0..4) {
    0 => inventory.roots[1].files["2"] = version(2, 3, since: 1s)
    1 => inventory.roots[1] = listing([(".Trash/2", version(2, 3))])
    2 => inventory.cards["A"] = holding([2])
    else => {
      inventory.roots[0].folders.add(id(9))
      inventory.roots[1].top = id(9)
    }
  }

  expect not has_two(inventory, found_in([1, 2]))
}
