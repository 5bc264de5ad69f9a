// What has been learned by reading files. All of it is about versions, so none of it applies to a
// file that has changed since.
import ./inventory { Version }

// A clip, and a file under a backup root that may be a copy of it.
pub data Pair { clip: Version, backup: Version }

// Two files are compared a slice at a time, from the start.
pub type Comparison = same_up_to(Size) | same | different

// Why a file couldn't be checked. The texts are the system's reasons.
pub type Trouble = changed | being_written | unreadable(Text) | unsaved(Text)

pub type Evidence {
  // For each clip, the files that have proved to be the same as it.
  matches: Map<Version, List<Version>> = Map(),
  unmatched: Map<Pair, Comparison> = Map(),
}

pub fn Evidence.new() -> Evidence {
  claim every clip: Version { result.matches_of(clip).is_empty() }

  Evidence {}
}

pub fn Evidence.matches_of(self, clip: Version) -> [Version] {
  if @matches.get(clip) is some(found) { found[..] } else { [] }
}

pub fn Evidence.comparison(self, pair: Pair) -> Comparison {
  if @matches_of(pair.clip).has(pair.backup) { return :same }
  @unmatched.get(pair) else :same_up_to(0)
}

pub fn Evidence.record_comparison(edit self, pair: Pair, comparison: Comparison) {
  claim every clip: Version, backup: Version {
    @matches_of(clip).has(backup)
      == ((old self).matches_of(clip).has(backup)
        or (comparison is :same and clip == pair.clip and backup == pair.backup))
  }

  if comparison is :same {
    @matches.get_or_insert(pair.clip, []).push_unique(pair.backup)
    @unmatched.swap_remove(pair)
  } else {
    @unmatched[pair] = comparison
  }
}
