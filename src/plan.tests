import ./evidence { Finding }
import ./inventory { Record, Shelf, Version }
import ./made_up { at, listing, not_begun, version }
import ./record { RecordName }

type Files = List<(Text, Version)>

fn plan_of(cards: [(Text, Files)], roots: [Files], evidence: Evidence = Evidence()) -> Plan {
  inventory = Inventory {
    cards: Map.of(cards, ((name, files)) => (name, listing(files))),
    roots: roots.map(files => listing(files)),
  }

  Plan(inventory, evidence, Timing { now: at(10s), settle: 2s })
}

fn Plan.described(self) -> List<Text> {
  @agenda.first_tries.map(job => match job {
    :sample(source) => "sample {source.path}"
    :compare(_, backup, so_far) => "{backup.path} from {so_far.same_up_to}"
    :hash(backup, so_far) => "hash {backup.path} from {so_far.hashed_up_to()}"
  })
}

test "the card with the least left to read goes first, however large it is" {
  cards: List<(Text, Files)> = [("A", [("a", version(1, 900))]), ("B", [("b", version(2, 100))])]
  roots: List<Files> = [
    [("1/a", version(3, 900)), ("1/b", version(4, 100))],
    [("2/a", version(5, 900)), ("2/b", version(6, 100))],
  ]
  expect plan_of(cards, roots).described()
    == ["1/b from 0", "2/b from 0", "1/a from 0", "2/a from 0"]

  var evidence = made_up.matching(version(1, 900), [version(3, 900)])
  evidence.record_comparison(not_begun(version(1, 900), version(5, 900)).extended(800))
  expect plan_of(cards, roots, evidence).described() == ["2/a from 800", "1/b from 0", "2/b from 0"]
}

test "a card that still lacks a copy waits for one that can be finished" {
  cards: List<(Text, Files)> = [("A", [("a", version(1, 10))]), ("B", [("b", version(2, 900))])]
  roots: List<Files> = [
    [("1/a", version(3, 10)), ("1/b", version(4, 900))],
    [("2/b", version(5, 900))],
  ]
  expect plan_of(cards, roots).described() == ["1/b from 0", "2/b from 0", "1/a from 0"]
}

test "neither a third copy nor a hard link is read" {
  cards: List<(Text, Files)> = [("A", [("a", version(1))])]
  roots: List<Files> = [
    [("1/a", version(2))],
    [("2/a", version(2))],
    [("3/a", version(3))],
    [("4/a", version(4))],
  ]
  expect plan_of(cards, roots).described() == ["1/a from 0", "3/a from 0"]
}

test "a clip that hasn't settled isn't read, and the plan says when it will be" {
  plan =
    plan_of([("A", [("a", version(1, since: 9s))])], [[("a", version(2))], [("a", version(3))]])
  expect plan.agenda.is_empty() and plan.expires_at == at(11s)
}

test "reading for a record comes after all that for cards, and goes on from where it stopped" {
  record = Record { clips: Map.of_pairs([("old", made_up.fingerprint("dance"))]) }
  inventory = Inventory {
    cards: Map.of_pairs([("A", listing([("a", version(1, 900))]))]),
    roots: [
      listing([("old", version(2, 5)), ("1/a", version(3, 900))]),
      listing([("2/x", version(4, 900))]),
    ],
    shelf: Shelf { records: Map.of_pairs([(RecordName.first("A"), record)]) },
  }

  var evidence = Evidence()
  evidence.record(:hashed(made_up.hashed(version(2, 5), "da")), at(0s))
  expect Plan(inventory, evidence, Timing { now: at(10s), settle: 2s }).described()
    == ["1/a from 0", "sample a", "sample 2/x", "hash old from 2"]
}

// A small world, in which a file's inode decides its contents, and so hard links agree.
type Inode = Int where 0 <= it < 8
type Name = a | b | c
type Content = short | long | lookalike | other
type Folder = List<(Name, Inode)> where it.size <= 4

fn Content.size(self) -> Size {
  if self is :short { 0 } else { 100 }
}

fn files_in(folder: Folder, contents: [Content; 8]) -> Files {
  folder.map(((name, inode)) => (copy name.name, version(inode, contents[inode].size())))
}

fn perform(job: Job, contents: [Content; 8]) -> Finding {
  match job {
    :sample(source) => :sampled(
      source.version,
      if contents[source.version.stamp.id.inode] is :other { 1 } else { 0 },
    )
    :hash(_, _) => panic("there are no records")
    :compare(clip, backup, so_far) => {
      are_same = contents[clip.version.stamp.id.inode] == contents[backup.version.stamp.id.inode]
      :compared(if are_same { so_far.extended(clip.version.stamp.size) } else { so_far.refuted() })
    }
  }
}

test "once the jobs run out, just the clips without two real copies hold up the card" (
  card: Folder,
  roots: [Folder; 3],
  contents: [Content; 8],
) {
  var evidence = Evidence()
  (cards, root_files) =
    ([(copy "A", files_in(card, contents))], roots.map(root => files_in(root, contents)))
  for _ in 0..100 {
    job = plan_of(cards, root_files, evidence).agenda.first_tries.first() else break
    evidence.record(perform(job, contents), at(0s))
  }

  clips = Map.of_pairs(card)
  var lacking = List<Text>()
  for name, clip in clips {
    copies = roots.map(root => Map.of_pairs(root).values().filter(inode => {
      contents[inode] == contents[clip] and not clips.values().has(inode)
    }))

    has_two = [(0, 1), (0, 2), (1, 2)].any(((first, second)) => {
      copies[first].any(one => copies[second].any(other => one != other))
    })

    if not has_two { lacking.push(name.name) }
  }

  plan = plan_of(cards, root_files, evidence)
  expect plan.agenda.is_empty()
  expect plan.cards[0].clips.map(held => held.clip.path) == lacking.sorted()
}
