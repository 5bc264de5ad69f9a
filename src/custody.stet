// Decides whether a recorded clip still has two copies. Nothing else does.
import ./clearance { Census, Credit, has_independent_pair, is_backup, keeps }
import ./evidence { Evidence }
import ./inventory { FileId, Inventory, Record, Version }
import ./record { Fingerprint }

// Whether this file was found to have the clip's size and SHA-256, and is a backup under its root.
spec fn is_copy(
  inventory: Inventory,
  evidence: Evidence,
  credit: Credit,
  clip: Fingerprint,
) -> Bool {
  evidence.backup_prints.get(credit.backup) == clip
    and is_backup(inventory, credit.root, credit.backup)
}

// The rule, as the owner gave it.
pub spec fn is_kept_twice(inventory: Inventory, evidence: Evidence, clip: Fingerprint) -> Bool {
  opaque
  any one: Credit, other: Credit {
    is_copy(inventory, evidence, one, clip)
      and is_copy(inventory, evidence, other, clip)
      and one.root != other.root
      and one.backup.stamp.id != other.backup.stamp.id
  }
}

pub spec fn is_kept(inventory: Inventory, evidence: Evidence, record: Record) -> Bool {
  not record.clips.is_empty()
    and every _, clip in record.clips { is_kept_twice(inventory, evidence, clip) }
}

type Copies = Map<Fingerprint, List<Credit>>

// An index of the verified backups, by their fingerprints.
pub type Custody {
  pub readonly inventory: ProofOnly<Inventory>,
  pub readonly evidence: ProofOnly<Evidence>,
  copies: Copies,
}
  claim every clip, credits in @copies, credit in credits {
    is_copy(@inventory, @evidence, credit, clip)
  }
  claim every clip: Fingerprint, credit: Credit {
    if is_copy(@inventory, @evidence, credit, clip) { covers(@copies, clip, credit) }
  }

spec fn covers(copies: Copies, clip: Fingerprint, credit: Credit) -> Bool {
  copies.get(clip) is some(credits) and stand_in_for(credits, credit)
}

// Whether these have that very file under that root, or else two others there.
spec fn stand_in_for(credits: [Credit], credit: Credit) -> Bool {
  opaque
  any one in credits, other in credits {
    one.root == credit.root
      and other.root == credit.root
      and (one.backup.stamp.id == credit.backup.stamp.id
        or one.backup.stamp.id != other.backup.stamp.id)
  }
}

// Two different files under each root are enough to pair with any other, so no more are kept. An
// archive can have thousands that are alike.
pub fn add_credit(edit credits: List<Credit>, credit: Credit) {
  claim credits == old credits or credits == old credits + [credit]
  claim stand_in_for(credits, credit)
  claim every earlier: Credit {
    if stand_in_for(old credits, earlier) { stand_in_for(credits, earlier) }
  }

  is_needless = credits.any(one => credits.any(other => {
    one.root == credit.root
      and other.root == credit.root
      and (one.backup.stamp.id == credit.backup.stamp.id
        or one.backup.stamp.id != other.backup.stamp.id)
  }))

  if not is_needless { credits.push(credit) }
}

pub fn Custody.new(census: Census, evidence: Evidence) -> Custody {
  claim identical(result.inventory, census.inventory) and identical(result.evidence, evidence)

  var copies = Copies()
  for backup, print in evidence.backup_prints { add_backup(edit copies, census, backup, print) }

  Custody { inventory: census.inventory, evidence: proof_only(evidence), copies }
}

fn add_backup(edit copies: Copies, census: Census, backup: Version, print: Fingerprint) {
  claim every clip, credits in copies, credit in credits {
    ((old copies).get(clip) is some(before) and before.has(credit))
      or (clip == print
        and credit.backup == backup
        and is_backup(census.inventory, credit.root, backup))
  }

  claim every clip: Fingerprint, credit: Credit {
    if covers(old copies, clip, credit)
        or (clip == print
          and credit.backup == backup
          and is_backup(census.inventory, credit.root, backup)) {
      covers(copies, clip, credit)
    }
  }

  for root in 0..census.root_count() {
    invariant every clip: Fingerprint, credit: Credit {
      if covers(old copies, clip, credit)
          or (clip == print
            and credit.backup == backup
            and credit.root < root
            and is_backup(census.inventory, credit.root, backup)) {
        covers(copies, clip, credit)
      }
    }

    if census.has_backup(root, backup) {
      add_credit(edit copies.get_or_insert(print, []), Credit { root, backup })
    }
  }
}

pub fn Custody.credits(self, clip: Fingerprint) -> [Credit] {
  if @copies.get(clip) is some(found) { found[..] } else { [] }
}

pub fn Custody.has_two_copies(self, clip: Fingerprint) -> Bool {
  claim result == is_kept_twice(@inventory, @evidence, clip)

  has_independent_pair(@credits(clip))
}

// The harm: a record is KEPT, and the trash is emptied. Then any one root is lost, or any one file
// under all of its names. A file with each clip's size and SHA-256 must survive either of those.
pub proof fn one_mishap_loses_no_recorded_clip(
  inventory: Inventory,
  evidence: Evidence,
  record: Record,
  lost_root: Int,
  lost_file: FileId,
) {
  claim if is_kept(inventory, evidence, record) {
    every _, clip in record.clips {
      (any kept, print in evidence.backup_prints, root in 0..inventory.roots.size {
        print == clip and root != lost_root and keeps(inventory.roots[root], kept)
      })
        and any kept, print in evidence.backup_prints, root in 0..inventory.roots.size {
          print == clip and kept.stamp.id != lost_file and keeps(inventory.roots[root], kept)
        }
    }
  }
}
