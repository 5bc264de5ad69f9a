import ./candidates { Timing }
import ./inventory { Version }
import ./samples { at, id, listing, matching, not_begun, version }

fn board_of(inventory: Inventory, evidence: Evidence) -> Board {
  plan = Plan(inventory, evidence, Timing { now: at(10s), settle: 2s })
  Board(inventory, evidence, plan, ["raid", "shuttle"])
}

// The clip is file 1, and file 2 is its verified copy on the raid.
fn evidence_for_raid() -> Evidence { matching(version(1), [version(2)]) }

fn shuttle_says(shuttle: Listing, evidence: Evidence = evidence_for_raid()) -> Text {
  inventory = Inventory {
    cards: Map.of_pairs([("A", listing([("C1", version(1))]))]),
    roots: [listing([("C1", version(2))]), shuttle],
  }

  reason = board_of(inventory, evidence).cards[0].holdups[0].reason
  copy reason.trim_prefix("raid: verified; shuttle: ")
}

fn only(file: Version) -> Listing { listing([("x/C1", file)]) }

test "the board says why a root has no copy yet" {
  expect shuttle_says(Listing {}) == "no copy"
  expect shuttle_says(only(version(3))) == "being checked"
  expect shuttle_says(listing([("renamed", version(3))])) == "looking for a copy"
  expect shuttle_says(only(version(3, since: 9s))) == "x/C1 is settling"
  expect shuttle_says(listing([("A/C1", version(3, size: 99))])) == "no copy (A/C1 is shorter)"
  expect shuttle_says(listing([("B/C1", version(3, size: 99))])) == "no copy"
  expect shuttle_says(only(version(each(1, 2)))) == "only a hard link"
  expect shuttle_says(Listing { obstacles: Map.of_pairs([("C1", "a symbolic link")]) })
    == "no copy (C1: a symbolic link)"
}

test "the board reports what reading a file turned up" {
  var evidence = evidence_for_raid()
  evidence.record(:set_back(version(3), :being_written), at(each(5s, 15s)))
  expect shuttle_says(only(version(3)), evidence) == "x/C1 is still open for writing"

  evidence.record(:compared(not_begun(version(1), version(3)).refuted()), at(0s))
  for inode in [1, 3] { evidence.record(:sampled(version(inode), 7), at(0s)) }
  expect shuttle_says(only(version(3)), evidence) == "no copy (x/C1 differs)"
  expect shuttle_says(listing([("renamed", version(3))]), evidence) == "no copy (renamed differs)"

  evidence.record(:set_back(version(1), :unreadable("bad sector")), at(15s))
  expect shuttle_says(only(version(3)), evidence) == "it can't be read (bad sector)"
}

test "safe cards come first, and no name can forge a line" {
  inventory = Inventory {
    cards: Map.of_pairs([
      ("A", Listing {}),
      (
        "B",
        Listing {
          ..listing([("x\nB  SAFE", version(4, 7))]),
          obstacles: Map.of_pairs([("DCIM", "denied")]),
        },
      ),
      ("C01", listing([("C1", version(1))])),
    ]),
    roots: [Listing { ..only(version(2)), top: id(8) }, Listing { ..only(version(3)), top: id(9) }],
  }

  expect board_of(inventory, matching(version(1), [version(2), version(3)])).text() == """
    C01  SAFE TO WIPE  1 of 1 clip verified twice
    B    DO NOT WIPE   0 of 1 clip verified twice, and some of it can't be checked
    A    EMPTY         no clips

    B is held up by:
      DCIM  can't be checked: denied
      x�B  SAFE  raid: no copy; shuttle: no copy

    Warning: raid and shuttle are on the same disk

    """
}
