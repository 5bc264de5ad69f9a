// Works out how each record stands, and what to read for the ones that aren't KEPT.
import ./candidates { Source, Timing }
import ./clearance { Census, has_independent_pair }
import ./custody { Custody, is_kept }
import ./evidence { Evidence }
import ./inventory { Inventory, Record, Shelf, Version }
import ./record { Fingerprint, RecordName }
import ./search { Search }

// These are in the board's order.
pub type Status = at_risk | checking | kept

// Sorts records as the board lists them.
pub fn record_order(status: Status, name: RecordName) -> (Int, (Str, Int, Str)) {
  (Int(status), name.order())
}

// How far one root has got toward having a copy of a recorded clip.
pub type Standing = verified(Text) | hard_link | being_checked | no_copy

// A clip that lacks two copies.
pub data Shortage { path: Text, clip: Fingerprint, standings: List<Standing> = [] }

// A record that can't be read has no clips. Only one at risk has its shortages' standings.
pub data RecordPlan {
  name: RecordName,
  status: Status,
  clip_count: Size,
  shortages: List<Shortage>,
}

pub data Guard {
  records: List<RecordPlan> = [],  // in the board's order
  to_read: List<Source> = [],
  expires_at: MonotonicTime = MonotonicTime.distant_future(),
}

pub spec fn RecordPlan.is_right(
  self,
  shelf: Shelf,
  inventory: Inventory,
  evidence: Evidence,
) -> Bool {
  shelf.records.get(@name) is some(record)
    and (@status is :kept) == is_kept(inventory, evidence, record)
}

// Whether these have every record once, and call just the right ones KEPT.
pub spec fn are_right(records: [RecordPlan], inventory: Inventory, evidence: Evidence) -> Bool {
  opaque
  shelf = inventory.shelf else return records.is_empty()
  records.size == shelf.records.size
    and (every name, _ in shelf.records {
      any plan in records { plan.name == name }
    })
    and every plan in records { plan.is_right(shelf, inventory, evidence) }
}

pub fn Guard.new(
  inventory: Inventory,
  census: Census,
  evidence: Evidence,
  timing: Timing,
) -> Guard {
  proved require identical(census.inventory, inventory)
  claim are_right(result.records, inventory, evidence)

  shelf = inventory.shelf else return Guard {}
  custody = Custody(census, evidence)
  judged = shelf.records.map((name, record) => judge(name, record, custody))
  var sizes = Set<Size>()
  for plan in judged {
    for shortage in plan.shortages { sizes.add(shortage.clip.size) }
  }

  var searches = List.filled_by(inventory.roots.size, root => {
    Search(Size(root), inventory.roots[root], sizes, census, evidence, timing)
  })

  var records = judged.map(plan => with_risk(plan, custody, searches))
  records.sort_by(plan => record_order(plan.status, plan.name))
  expires_at = searches.map(search => search.changes_at).min() else MonotonicTime.distant_future()
  to_read = reading_order(records, custody, edit searches)
  Guard { records, to_read, expires_at }
}

// A record that lacks copies is CHECKING here, until `with_risk` has seen what may yet turn up.
fn judge(name: RecordName, record: Record, custody: Custody) -> RecordPlan {
  claim result.name == name
  claim (result.status is :kept) == is_kept(custody.inventory, custody.evidence, record)
  claim if result.status is :kept { result.shortages.is_empty() }

  var shortages = List<Shortage>()
  for path, clip in record.clips {
    if not custody.has_two_copies(clip) { shortages.push(Shortage { path, clip }) }
  }

  shortages.sort_by(shortage => shortage.path[..])
  status: Status = if record.clips.is_empty() {
    :at_risk
  } else if shortages.is_empty() {
    :kept
  } else {
    :checking
  }

  RecordPlan { name, status, clip_count: record.clips.size, shortages }
}

fn with_risk(plan: RecordPlan, custody: Custody, searches: [Search]) -> RecordPlan {
  claim result.name == plan.name
  claim result.status == plan.status
    or (result.status is :at_risk and not plan.shortages.is_empty())

  if plan.shortages.all(shortage => may_have_two(shortage.clip, custody, searches)) { return plan }
  shortages = plan.shortages.map(shortage => Shortage {
    ..shortage,
    standings: standings(shortage.clip, searches),
  })

  RecordPlan { ..plan, status: :at_risk, shortages }
}

// Whether a clip would have two copies if every file of its size that's waiting matched, and each
// root that couldn't be listed in full had one.
fn may_have_two(clip: Fingerprint, custody: Custody, searches: [Search]) -> Bool {
  var credits = copy custody.credits(clip)
  for search in searches { credits.extend(search.waiting_of_size(clip.size)) }
  if has_independent_pair(credits) { return true }

  // A copy that hasn't been seen is independent of any under another root.
  var roots = Set.of(credits.map(credit => credit.root))
  for root, search in searches {
    if search.may_be_incomplete { roots.add(root) }
  }

  roots.size >= 2 and searches.any(search => search.may_be_incomplete)
}

// The clip lacks two copies, so if several roots have it, those are all one file.
fn standings(clip: Fingerprint, searches: [Search]) -> List<Standing> {
  first = searches.find_where(search => search.path_of(clip) is not none)
  List.filled_by(searches.size, root => {
    search = searches[root]
    if first == root and search.path_of(clip) is some(path) { return :verified(path) }
    if search.may_be_incomplete or not search.waiting_of_size(clip.size).is_empty() {
      return :being_checked
    }

    if search.path_of(clip) is not none or search.has_card_link(clip) {
      :hard_link
    } else {
      :no_copy
    }
  })
}

// A record's namesakes go before the other files of its sizes, and one root's before the next's. So
// a later plan can usually leave out the rest of a large archive, and any third copy.
fn reading_order(records: [RecordPlan], custody: Custody, edit searches: [Search]) -> List<Source> {
  var sources = List<Source>(), listed = Set<Version>()
  for plan in records {
    for is_by_name in [true, false] {
      for root, edit search in searches {
        for shortage in plan.shortages {
          // Another copy is no use under the only root that has any.
          credits = custody.credits(shortage.clip)
          if not credits.is_empty() and credits.all(credit => credit.root == root) { continue }

          size = shortage.clip.size
          found = if is_by_name {
            search.take_namesakes(shortage.path, size)
          } else {
            search.take_of_size(size)
          }

          for source in take found {
            if listed.add(source.version) { sources.push(source) }
          }
        }
      }
    }
  }

  sources
}
