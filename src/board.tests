import ./candidates { Timing }
import ./inventory { Version }
import ./made_up { at, id, listing, matching, not_begun, version }

fn board_of(inventory: Inventory, evidence: Evidence) -> Board {
  plan = Plan(inventory, evidence, Timing { now: at(10s), settle: 2s })
  Board(inventory, evidence, plan, ["raid", "shuttle"])
}

// The clip is file 1, and file 2 is its verified copy on the raid.
fn evidence_for_raid() -> Evidence { matching(version(1), [version(2)]) }

fn shuttle_says(shuttle: Listing, evidence: Evidence = evidence_for_raid()) -> Text {
  inventory = Inventory {
    cards: Map.of_pairs([("A", listing([("C1", version(1))]))]),
    roots: [listing([("C1", version(2))]), shuttle],
  }

  reason = board_of(inventory, evidence).cards[0].holdups[0].reason
  copy reason.trim_prefix("raid: verified; shuttle: ")
}

fn only(file: Version) -> Listing { listing([("x/C1", file)]) }

test "the board says why a root has no copy yet" {
  expect shuttle_says(Listing {}) == "no copy"
  expect shuttle_says(only(version(3))) == "being checked"
  expect shuttle_says(listing([("renamed", version(3))])) == "looking for a copy"
  expect shuttle_says(only(version(3, since: 9s))) == "x/C1 is settling"
  expect shuttle_says(listing([("A/C1", version(3, size: 99))])) == "no copy (A/C1 is shorter)"
  expect shuttle_says(listing([("B/C1", version(3, size: 99))])) == "no copy"
  expect shuttle_says(only(version(each(1, 2)))) == "only a hard link"
  expect shuttle_says(Listing { obstacles: Map.of_pairs([("C1", "a symbolic link")]) })
    == "no copy (C1: a symbolic link)"
}

test "the board reports what reading a file turned up" {
  var evidence = evidence_for_raid()
  evidence.record(:set_back(version(3), :being_written), at(each(5s, 15s)))
  expect shuttle_says(only(version(3)), evidence) == "x/C1 is still open for writing"

  evidence.record(:compared(not_begun(version(1), version(3)).refuted()), at(0s))
  for inode in [1, 3] { evidence.record(:sampled(version(inode), 7), at(0s)) }
  expect shuttle_says(only(version(3)), evidence) == "no copy (x/C1 differs)"
  expect shuttle_says(listing([("renamed", version(3))]), evidence) == "no copy (renamed differs)"

  evidence.record(:set_back(version(1), :unreadable("bad sector")), at(15s))
  expect shuttle_says(only(version(3)), evidence) == "it can't be read (bad sector)"
}

test "safe cards come first, and no name can forge a line" {
  inventory = Inventory {
    cards: Map.of_pairs([
      ("A", Listing {}),
      (
        "B",
        Listing {
          ..listing([("x\nB  SAFE", version(4, 7))]),
          obstacles: Map.of_pairs([("DCIM", "denied")]),
        },
      ),
      ("C01", listing([("C1", version(1))])),
    ]),
    roots: [Listing { ..only(version(2)), top: id(8) }, Listing { ..only(version(3)), top: id(9) }],
  }

  expect board_of(inventory, matching(version(1), [version(2), version(3)])).text() == """
    C01  SAFE TO WIPE  1 of 1 clip verified twice
    B    DO NOT WIPE   0 of 1 clip verified twice, and some of it can't be checked
    A    EMPTY         no clips

    B is held up by:
      DCIM  can't be checked: denied
      x\\x0aB  SAFE  raid: no copy; shuttle: no copy

    Warning: raid and shuttle are on the same disk

    """
}

// For each clip of a card, whether the raid and the shuttle have a verified copy.
type Copies = List<(Bool, Bool)> where 1 <= it.size <= 4

test "the printed board has each card's verdict and count, and every clip that's lacking" (
  cards: [Copies; 3],
) {
  var inventory = Inventory(2), evidence = Evidence(), rows = "", lists = ""
  for number, clips in cards {
    var lacking = List<Text>()
    for index, (on_raid, on_shuttle) in clips {
      // Each clip has a size of its own, so that no other file is a likely copy.
      (path, size) = ("C{index}", Size(10 * number + index))
      clip = version(3 * size, size)
      inventory.listing(:card("K{number}")).files[path] = clip
      for root, has_copy in [on_raid, on_shuttle] {
        if not has_copy { continue }
        backup = version(3 * size + 1 + root, size)
        inventory.roots[root].files["take {size}"] = backup
        evidence.record_comparison(made_up.matched(clip, backup))
      }

      words = [on_raid, on_shuttle].map(has_copy => if has_copy { "verified" } else { "no copy" })
      if not (on_raid and on_shuttle) {
        lacking.push("  {path}  raid: {words[0]}; shuttle: {words[1]}\n")
      }
    }

    count = "{clips.size - lacking.size} of {clips.size.with_noun("clip", "clips")} verified twice"
    if lacking.is_empty() {
      rows.add("K{number}  SAFE TO WIPE  {count}\n")
    } else {
      rows.add("K{number}  DO NOT WIPE   {count}\n")
      lists.add("\nK{number} is held up by:\n{lacking.join("")}")
    }
  }

  // The order of the cards is the plan's business.
  text = board_of(inventory, evidence).text()
  expect text.lines().sorted() == (rows + lists).lines().sorted()
  for list in lists.split_text("\n\n") { expect text.contains(list) }
}
