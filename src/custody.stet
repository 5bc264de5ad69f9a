// Decides whether a recorded clip still has two copies. Nothing else does.
import ./clearance { Census, Credit, is_backup }
import ./evidence { Evidence }
import ./inventory { Inventory, Record }
import ./record { Fingerprint }

// Whether this file was found to have the clip's size and SHA-256, and is a backup under its root.
spec fn is_copy(
  inventory: Inventory,
  evidence: Evidence,
  credit: Credit,
  clip: Fingerprint,
) -> Bool {
  evidence.backup_prints.get(credit.backup) == clip
    and is_backup(inventory, credit.root, credit.backup)
}

// The rule, as the owner gave it.
pub spec fn is_kept_twice(inventory: Inventory, evidence: Evidence, clip: Fingerprint) -> Bool {
  opaque
  any one: Credit, other: Credit {
    is_copy(inventory, evidence, one, clip)
      and is_copy(inventory, evidence, other, clip)
      and one.root != other.root
      and one.backup.stamp.id != other.backup.stamp.id
  }
}

pub spec fn is_kept(inventory: Inventory, evidence: Evidence, record: Record) -> Bool {
  not record.clips.is_empty()
    and every _, clip in record.clips { is_kept_twice(inventory, evidence, clip) }
}

// An index of the verified backups, by their fingerprints.
pub type Custody {
  pub readonly inventory: ProofOnly<Inventory>,
  pub readonly evidence: ProofOnly<Evidence>,
  copies: Map<Fingerprint, List<Credit>>,
}
  claim every clip, credits in @copies, credit in credits {
    is_copy(@inventory, @evidence, credit, clip)
  }
  claim every clip: Fingerprint, credit: Credit {
    if is_copy(@inventory, @evidence, credit, clip) {
      @copies.get(clip) is some(credits) and stand_in_for(credits, credit)
    }
  }

// Whether these have that very file under that root, or else two others there.
spec fn stand_in_for(credits: [Credit], credit: Credit) -> Bool {
  any one in credits, other in credits {
    one.root == credit.root
      and other.root == credit.root
      and (one.backup.stamp.id == credit.backup.stamp.id
        or one.backup.stamp.id != other.backup.stamp.id)
  }
}

// Two different files under each root are enough to pair with any other, so no more are kept. An
// archive can have thousands that are alike.
pub fn add_credit(edit credits: List<Credit>, credit: Credit) {
  claim credits == old credits or credits == old credits + [credit]
  claim stand_in_for(credits, credit)

  is_needless = credits.any(one => credits.any(other => {
    one.root == credit.root
      and other.root == credit.root
      and (one.backup.stamp.id == credit.backup.stamp.id
        or one.backup.stamp.id != other.backup.stamp.id)
  }))

  if not is_needless { credits.push(credit) }
}

pub fn has_independent_pair(credits: [Credit]) -> Bool {
  credits.any(one => credits.any(other => one.is_independent_of(other)))
}

pub fn Custody.new(census: Census, evidence: Evidence) -> Custody {
  claim identical(result.inventory, census.inventory) and identical(result.evidence, evidence)

  var copies = Map<Fingerprint, List<Credit>>()
  for backup, print in evidence.backup_prints {
    for root in 0..census.root_count() {
      if census.has_backup(root, backup) {
        add_credit(edit copies.get_or_insert(print, []), Credit { root, backup })
      }
    }
  }

  Custody { inventory: census.inventory, evidence: proof_only(evidence), copies }
}

pub fn Custody.credits(self, clip: Fingerprint) -> [Credit] {
  if @copies.get(clip) is some(found) { found[..] } else { [] }
}

pub fn Custody.has_two_copies(self, clip: Fingerprint) -> Bool {
  claim result == is_kept_twice(@inventory, @evidence, clip)

  has_independent_pair(@credits(clip))
}
