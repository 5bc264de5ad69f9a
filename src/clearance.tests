import ./made_up { fingerprint, id, listing, matching, not_begun, version }
import ./record { Fingerprint, RecordName }

// The clip is file 1. Each list has the files under one root, and all of them match the clip.
fn verdict_with(roots: [List<Int>]) -> Verdict {
  card = listing([("clip", version(1))])
  inventory = Inventory {
    cards: Map.of_pairs([("A", card)]),
    roots: roots.map(inodes => listing(inodes.map(inode => ("copy {inode}", version(inode))))),
  }

  Census(inventory).judge(matching(version(1), [1, 2, 3].map(n => version(n))), "A", card).verdict
}

test "two different files under two different roots clear a card" {
  expect verdict_with([[2], [3]]) == :safe
  expect verdict_with([[2], [], [3]]) == :safe
  expect verdict_with([[2], []]) == :hold
  expect verdict_with([[2, 3], []]) == :hold
}

test "a hard link is no extra copy, and takes nothing away from a real one" {
  expect verdict_with([[2], [2]]) == :hold
  expect verdict_with([[2], [2], [2]]) == :hold
  expect verdict_with([[1], [2]]) == :hold
  expect verdict_with([[2], [2, 3]]) == :safe
}

test "a clip holds up its card until both comparisons end, and again once a copy changes" {
  card = listing([("clip", version(1))])
  var inventory = Inventory { roots: [listing([("x", version(2))]), listing([("y", version(3))])] }
  var evidence = matching(version(1), [version(2)])
  held = Judgment { verdict: :hold, held_up_by: ["clip"] }
  all_but_a_byte = not_begun(version(1), version(3)).extended(99)
  evidence.record_comparison(all_but_a_byte)
  expect Census(inventory).judge(evidence, "A", card) == held

  evidence.record_comparison(all_but_a_byte.extended(100))
  expect Census(inventory).judge(evidence, "A", card) == Judgment { verdict: :safe, held_up_by: [] }

  inventory.roots[0].files["x"] = version(2, since: 1s)
  expect Census(inventory).judge(evidence, "A", card) == held
}

test "a root inside another gives no credit" {
  outer = Listing { ..listing([("x", version(2)), ("in/y", version(3))]), folders: Set.of([id(9)]) }
  inner = Listing { ..listing([("y", version(3))]), top: id(9) }
  evidence = matching(version(1), [version(2), version(3)])
  expect not Census(Inventory { roots: [outer, inner] }).is_backed_up(evidence, version(1))
}

test "neither an empty card nor one that can't be read is safe" {
  census = Census(Inventory(2))
  expect census.judge(Evidence(), "A", Listing {}).verdict == :empty
  unreadable = Listing { obstacles: Map.of_pairs([("DCIM", "denied")]) }
  expect census.judge(Evidence(), "A", unreadable).verdict == :hold
}

test "with records, a card is safe only once one flushed record of its name has all its lines" {
  var evidence = Evidence(), inventory = Inventory(2), card = Listing {}
  for number, (path, contents) in [("a\n", "red"), ("b", "tan")] {
    card.files[path] = version(number, 3)
    for root in 0..2 {
      backup = version(10 + 2 * number + root, 3)
      inventory.roots[root].files[path] = backup
      evidence.record_comparison(
        not_begun(card.files[path], backup).extended(3, made_up.hashed(backup, contents))
      )
    }
  }

  red = (copy `a\x0a`, fingerprint("red"))
  tan = (copy "b", fingerprint("tan"))
  cases: List<(List<List<(Text, Fingerprint)>>, Bool)> = [
    ([], false),
    ([[red, tan]], true),
    ([[red], [red, tan, ("c", tan.1)]], true),
    ([[red], [tan]], false),
    ([[red, ("b", red.1)]], false),
    ([[red, ("c", tan.1)]], false),
  ]

  (records, has_all) = cases[each(0..cases.size)]
  (owner, is_flushed, has_problem) = (each("A", "B"), each(true, false), each(true, false))
  var shelf = Shelf { problem: if has_problem { "it's away" } else { none } }
  for index, lines in records {
    shelf.records[RecordName { card: owner, number: "{index + 1}" }] = Record {
      clips: Map.of_pairs(lines),
      is_flushed,
    }
  }

  inventory.shelf = shelf
  judgment = Census(inventory).judge(evidence, "A", card)
  is_safe = has_all and owner == "A" and is_flushed and not has_problem
  expect (judgment.verdict is :safe) == is_safe and judgment.only_lacks_record == not is_safe
  expect clips_to_record(evidence, card) == Map.of_pairs([red, tan])

  // A record doesn't stand in for a copy.
  inventory.roots[1] = Listing {}
  expect Census(inventory).judge(evidence, "A", card)
    == Judgment { verdict: :hold, held_up_by: ["a\n", "b"] }
}
