import ./inventory { Inventory }
import ./made_up { at, listing, not_begun, version }

fn clip() -> Source {
  Source { place: :card("A"), path: "DCIM/C1.MP4", version: version(1) }
}

fn candidates(files: [(Text, Version)], evidence: Evidence = Evidence()) -> Candidates {
  card = listing([(clip().path, clip().version)])
  inventory = Inventory { cards: Map.of_pairs([("A", card)]), roots: [listing(files)] }
  var wanted = Wanted {}
  wanted.add(clip().path, clip().version)
  timing = Timing { now: at(10s), settle: 2s }
  Candidates(0, inventory.roots[0], wanted, Census(inventory), evidence, timing)
}

fn likely(files: [(Text, Version)], evidence: Evidence = Evidence()) -> List<Text> {
  candidates(files, evidence).likely_copies(clip(), evidence).map(source => source.path)
}

test "the newest file with a clip's name and size is likely, with no need for samples" {
  expect likely([("new/C1.MP4", version(3)), ("old/C1.MP4", version(2))]) == ["new/C1.MP4"]
  expect likely([("a/C1.MP4", version(2)), ("b/C1.MP4", version(3, size: 99))]) == ["a/C1.MP4"]
}

test "a renamed copy is found by its sample, until it proves to be different" {
  files: List<(Text, Version)> = [("take 1", version(2)), ("take 2", version(3))]
  expect likely(files).is_empty()
  expect candidates(files).unsampled_of_size(100).map(source => source.path) == ["take 2", "take 1"]

  var evidence = Evidence()
  for (inode, sample) in [(1, u64(7)), (2, 7), (3, 8)] {
    evidence.record(:sampled(version(inode), sample), at(0s))
  }

  expect likely(files, evidence) == ["take 1"]
  evidence.record_comparison(not_begun(version(1), version(2)).refuted())
  expect likely(files, evidence).is_empty()
}

test "two different files are likely, in case one is a hard link to the copy under another root" {
  var evidence = Evidence()
  for inode in 1..=4 { evidence.record(:sampled(version(inode), 7), at(0s)) }
  files: List<(Text, Version)> = [
    ("a", version(2)),
    ("b", version(3)),
    ("c", version(4)),
    ("d", version(4)),
  ]
  expect likely(files, evidence) == ["d", "b"]
}

test "a file isn't likely before it has settled" {
  files: List<(Text, Version)> = [("C1.MP4", version(2, since: 9s))]
  expect likely(files).is_empty() and candidates(files).changes_at == at(11s)
  expect likely([("C1.MP4", version(2, since: 8s))]) == ["C1.MP4"]
}

test "a hard link to the clip is never likely" {
  expect likely([("C1.MP4", version(1))]).is_empty()
}
