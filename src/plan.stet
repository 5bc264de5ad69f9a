// Decides what to read next, so that the cards that are nearly finished are finished first.
import ./agenda { Agenda, Job }
import ./candidates { Candidates, Source, Timing, Wanted }
import ./clearance { Census, Credit, Judgment, Verdict, holds_up, right_verdict }
import ./comparison { Comparison, Pair }
import ./evidence { Evidence }
import ./guard { Guard, RecordPlan }
import ./inventory { Inventory, Listing }

// A sample's three seeks take about as long as reading this many bytes.
const sample_cost = 1 << 20

// A credit that a clip has, or would have if `unverified` were compared with it and matched.
pub data Prospect { credit: Credit, unverified: Source? = none, bytes_left: Int = 0 }

fn Prospect.needs_retry(self, evidence: Evidence) -> Bool {
  @unverified is some(backup) and evidence.needs_retry(backup.version)
}

// A clip that holds up its card.
pub data ClipPlan {
  clip: Source,
  // Each root's verified copies come before its likely ones.
  prospects: List<Prospect>,
  // The prospects worth pursuing: two that are independent if there are any, or else one.
  chosen: List<Prospect>,
  // The roots in which samples may yet turn up a copy.
  searching: List<Size>,
  ready_at: MonotonicTime,
}

pub data CardPlan {
  name: Text,
  verdict: Verdict,
  only_lacks_record: Bool,
  clips: List<ClipPlan>,
  bytes_left: i128,
}

pub data Plan {
  cards: List<CardPlan>,  // nearly finished first
  records: List<RecordPlan>,
  agenda: Agenda,
  candidates: List<Candidates>,  // for each root
  // When the plan will be out of date just because time has passed.
  expires_at: MonotonicTime,
}

type Planner { census: read Census, evidence: read Evidence, roots: [Candidates], timing: Timing }

// Whether this has the verdict of the card that it names, and just the clips that hold that one up.
pub spec fn CardPlan.is_right(self, inventory: Inventory, evidence: Evidence) -> Bool {
  inventory.cards.get(@name) is some(card)
    and @verdict == right_verdict(inventory, evidence, @name, card)
    and every path: Text {
      (any held in @clips { held.clip.path == path }) == holds_up(inventory, evidence, card, path)
    }
}

// Whether this has every card and every record once, and is right about each.
pub spec fn Plan.is_right(self, inventory: Inventory, evidence: Evidence) -> Bool {
  @cards.size == inventory.cards.size
    and (every name, _ in inventory.cards {
      any card in @cards { card.name == name }
    })
    and (every card in @cards { card.is_right(inventory, evidence) })
    and guard.are_right(@records, inventory, evidence)
}

pub fn Plan.new(inventory: Inventory, evidence: Evidence, timing: Timing) -> Plan {
  claim result.is_right(inventory, evidence)

  census = Census(inventory)
  judgments = judge_cards(inventory, census, evidence)
  wanted = lacking_clips(inventory, judgments)
  roots = List.filled_by(inventory.roots.size, root => {
    Candidates(Size(root), inventory.roots[root], wanted, census, evidence, timing)
  })

  planner = Planner { census, evidence, roots, timing }
  cards = planner.cards(inventory, judgments)
  Guard { records, to_read, expires_at } = Guard(inventory, census, evidence, timing)
  Plan {
    agenda: Agenda(planner.jobs(cards), to_read, evidence),
    expires_at: min(planner.expiry(cards), expires_at),
    cards,
    records,
    candidates: roots,
  }
}

pub fn Plan.safe_cards(self) -> Set<Text> {
  claim every name: Text {
    result.has(name) == any card in @cards { card.name == name and card.verdict is :safe }
  }

  var names = Set<Text>()
  for card in @cards {
    if card.verdict is :safe { names.add(card.name) }
  }

  names
}

// The cards that would be safe if their records were saved.
pub fn Plan.unrecorded_cards(self) -> Set<Text> {
  Set.of(@cards.filter_map(card => if card.only_lacks_record { card.name } else { none }))
}

// Whether these are of just the inventory's cards, and right about each.
spec fn judge_rightly(
  judgments: Map<Text, Judgment>,
  inventory: Inventory,
  evidence: Evidence,
) -> Bool {
  judgments.size == inventory.cards.size
    and (every name: Text { judgments.has(name) == inventory.cards.has(name) })
    and every name, judgment in judgments {
      judgment.is_right(inventory, evidence, name, inventory.cards[name])
    }
}

fn judge_cards(inventory: Inventory, census: Census, evidence: Evidence) -> Map<Text, Judgment> {
  proved require identical(census.inventory, inventory)
  claim judge_rightly(result, inventory, evidence)

  var judgments = Map<Text, Judgment>()
  for name, card in inventory.cards {
    invariant judgments.size + _rest.size() == inventory.cards.size
    invariant every done: Text {
      judgments.has(done) == (inventory.cards.has(done) and not _rest.has(done))
    }

    invariant every done, judgment in judgments {
      judgment.is_right(inventory, evidence, done, inventory.cards[done])
    }

    judgments[name] = census.judge(evidence, name, card)
  }

  judgments
}

fn lacking_clips(inventory: Inventory, judgments: Map<Text, Judgment>) -> Wanted {
  var wanted = Wanted {}
  for name, card in inventory.cards {
    for path in judgments[name].held_up_by { wanted.add(path, card.files[path]) }
  }

  wanted
}

// Returns a plan for each card, nearly finished first.
fn Planner.cards(self, inventory: Inventory, judgments: Map<Text, Judgment>) -> List<CardPlan> {
  proved require judge_rightly(judgments, inventory, @evidence)
  claim result.size == inventory.cards.size
  claim every card in result { card.is_right(inventory, @evidence) }
  claim every name, _ in inventory.cards {
    any card in result { card.name == name }
  }

  unordered = judgments.map((name, judgment) => @card(name, inventory.cards[name], judgment))
  prove unordered.size == inventory.cards.size
  prove every card in unordered { card.is_right(inventory, @evidence) }
  prove every name, _ in inventory.cards {
    any card in unordered { card.name == name }
  }

  spec judged = unordered
  cards = @in_order(unordered, inventory)
  prove every card in cards { judged.has(card) }
  prove every card in judged { cards.has(card) }
  cards
}

fn Planner.card(self, name: Str, listing: Listing, judgment: Judgment) -> CardPlan {
  claim result.name == name and result.verdict == judgment.verdict
  claim every path: Text {
    (any held in result.clips { held.clip.path == path }) == judgment.held_up_by.has(path)
  }

  var clips = judgment.held_up_by.map(path => {
    @clip(Source { place: :card(name), path, version: listing.files[path] })
  })

  clips.sort_by(plan => plan.clip.path[..])
  CardPlan {
    name,
    verdict: judgment.verdict,
    only_lacks_record: judgment.only_lacks_record,
    bytes_left: clips.sum(ClipPlan.bytes_left),
    clips,
  }
}

fn Planner.clip(self, clip: Source) -> ClipPlan {
  claim result.clip == clip

  size = clip.version.stamp.size
  var prospects = @census.credits(@evidence, clip.version).map(credit => Prospect { credit })
  for root, candidates in @roots {
    for backup in candidates.likely_copies(clip, @evidence) {
      done = @so_far(clip, backup).same_up_to
      credit = Credit { root, backup: backup.version }
      prospects.push(Prospect { credit, unverified: backup, bytes_left: size - done })
    }
  }

  // A copy that has failed is no reason to stop looking for another.
  chosen = choose(prospects, @evidence)
  has_pair = chosen.count(prospect => not prospect.needs_retry(@evidence)) == 2
  roots_with_one = prospects
    .filter(prospect => not prospect.needs_retry(@evidence))
    .map(prospect => prospect.credit.root)
  var searching = List<Size>()
  for root, candidates in @roots {
    // Another copy is no use under the only root that has any.
    can_help =
      not has_pair and (roots_with_one.is_empty() or roots_with_one.any(other => other != root))
    needs_samples = not candidates.unsampled_of_size(size).is_empty()
      or (candidates.has_ready_of_size(size) and @evidence.sample(clip.version) is none)
    if can_help and needs_samples { searching.push(root) }
  }

  ready_at = @timing.ready_at(clip.version, @evidence)
  ClipPlan { clip, prospects, chosen, searching, ready_at }
}

fn Planner.so_far(self, clip: Source, likely_copy: Source) -> Comparison {
  pair = Pair { clip: clip.version, backup: likely_copy.version }
  @evidence.unfinished(pair) else panic("a likely copy is undecided")
}

// Returns the two independent prospects that need the least reading, or failing that the best one.
// Copies that have failed come last, and take turns.
fn choose(prospects: [Prospect], evidence: Evidence) -> List<Prospect> {
  var pairs = List<List<Prospect>>()
  for index, one in prospects {
    for other in prospects[index + 1..] {
      if one.credit.is_independent_of(other.credit) { pairs.push([one, other]) }
    }
  }

  if pairs.is_empty() { pairs = prospects.map(prospect => [prospect]) }
  best = pairs.find_min_by(pair => cost_of(pair, evidence))
  if best is some(index) { pairs.swap_remove(index) } else { [] }
}

// When these may all be tried, how many of them need reading, and how many bytes that takes.
fn cost_of(prospects: [Prospect], evidence: Evidence) -> (MonotonicTime, Int, Int) {
  var retry_at = MonotonicTime.distant_past(), files = 0, bytes = 0
  for prospect in prospects {
    backup = prospect.unverified else continue
    retry_at = max(retry_at, evidence.retry_at(backup.version))
    files += 1
    bytes += prospect.bytes_left
  }

  (retry_at, files, bytes)
}

// A copy that hasn't been found yet will have to be read in full.
fn ClipPlan.bytes_left(self) -> i128 {
  @chosen.sum(prospect => prospect.bytes_left) + (2 - @chosen.size) * @clip.version.stamp.size
}

fn Planner.in_order(self, take cards: List<CardPlan>, inventory: Inventory) -> List<CardPlan> {
  claim is_permutation(result, old cards)

  cards.sort_by(card => card.name[..])
  var ranked = List<((Bool, i128), CardPlan)>()
  spec by_name = cards
  for at, card in take cards {
    invariant ranked.map(entry => entry.1) == by_name[..at]

    ranked.push((@rank(card, inventory.cards[card.name]), card))
  }

  ranked.sort_by(entry => entry.0)
  spec by_rank = ranked.map(entry => entry.1)

  var ordered = List<CardPlan>()
  for at, entry in take ranked {
    invariant ordered == by_rank[..at]

    ordered.push(take entry.1)
  }

  ordered
}

// Cards that can be finished with the copies that are there come first, since reading can't free
// the others. Among those that are alike in that, the one with the least left to read does. A card
// with a file that has failed may have many more, so it goes with those that can't be finished.
fn Planner.rank(self, card: CardPlan, listing: Listing) -> (Bool, i128) {
  can_finish = listing.obstacles.is_empty() and card.clips.all(plan => {
    needs_retry = @evidence.needs_retry(plan.clip.version)
      or plan.chosen.any(prospect => prospect.needs_retry(@evidence))
    plan.ready_at <= @timing.now
      and not needs_retry
      and (plan.chosen.size == 2 or not plan.searching.is_empty())
  })

  var searches = Set<(Size, Size)>()
  for plan in card.clips {
    for root in plan.searching { searches.add((root, plan.clip.version.stamp.size)) }
  }

  var samples: i128 = 0
  for (root, size) in searches { samples += @roots[root].unsampled_of_size(size).size }
  (not can_finish, card.bytes_left + samples * sample_cost)
}

fn Planner.jobs(self, cards: [CardPlan]) -> List<Job> {
  var jobs = List<Job>(), searched = Set<(Size, Size)>()
  for card in cards {
    for plan in card.clips {
      if plan.ready_at > @timing.now { continue }
      (clip, size) = (plan.clip, plan.clip.version.stamp.size)
      for prospect in plan.chosen {
        backup = prospect.unverified else continue
        jobs.push(:compare(clip, backup, @so_far(clip, backup)))
      }

      if plan.searching.is_empty() { continue }
      if @evidence.sample(clip.version) is none { jobs.push(:sample(clip)) }
      for root in plan.searching {
        if not searched.add((root, size)) { continue }
        for source in @roots[root].unsampled_of_size(size) { jobs.push(:sample(source)) }
      }
    }
  }

  jobs
}

fn Planner.expiry(self, cards: [CardPlan]) -> MonotonicTime {
  var expiry = MonotonicTime.distant_future()
  for candidates in @roots { expiry = min(expiry, candidates.changes_at) }
  for card in cards {
    for plan in card.clips {
      if plan.ready_at > @timing.now { expiry = min(expiry, plan.ready_at) }
    }
  }

  expiry
}
