// The main loop. Each round takes in what has changed and what the checker has found, and then
// makes a new plan and a new board.
import tasks
import ./board { Board }
import ./candidates { Timing }
import ./checker { Jobs }
import ./clearance { clips_to_record, right_verdict }
import ./custody { is_kept }
import ./evidence { Evidence, Finding }
import ./folders { Folders }
import ./follower { Follower }
import ./mode { Mode }
import ./noticeboard { Noticeboard, trusted_for }
import ./plan { Plan }
import ./printing { printable }

const round_time = 200ms
const min_sweep_interval = 5s

type Watcher {
  follower: Follower,
  root_names: List<Text>,
  settle: Duration,
  mode: Mode,
  evidence: Evidence = Evidence(),
  board: Frozen<Board> = Frozen.of(Board {}),
  // The board takes in every change that was reported before this, however long that took to do.
  listened_at: MonotonicTime = MonotonicTime.distant_past(),
  has_jobs: Bool = false,
  plan_expires_at: MonotonicTime = MonotonicTime.distant_past(),
  safe_cards: Set<Text> = Set(),
  // The cards whose records couldn't be saved. Each sweep tries them again.
  unrecorded_cards: Set<Text> = Set(),
  next_sweep: MonotonicTime = MonotonicTime.distant_past(),
}

// Whether the board is right about all that has been noticed and compared so far.
spec fn Watcher.is_up_to_date(self) -> Bool {
  @board.is_right(@follower.inventory, @evidence) and every name: Text {
    @safe_cards.has(name)
      == (@follower.inventory.cards.get(name) is some(card)
        and right_verdict(@follower.inventory, @evidence, name, card) is :safe)
  }
}

fn Watcher.new(folders: Folders, settle: Duration, mode: Mode) -> Watcher {
  claim result.is_up_to_date()

  Watcher { follower: Follower(folders), root_names: folders.root_names(), settle, mode }
}

// Checks all that's there now, and returns the board. It doesn't wait for copying to finish.
pub fn check_once(folders: Folders, settle: Duration) -> Frozen<Board> {
  claim last Watcher.round(watcher) returned _
    and result.is_right(watcher.follower.inventory, watcher.evidence)

  // A skipped card is never called safe.
  claim folders.only.is_empty() or every card in result.cards {
    if card.verdict is :safe {
      any name in folders.only { card.name == printable(name) }
    }
  }

  // As on the live board, every change that was reported over 5 s ago has been taken in.
  claim last Watcher.round(watcher) returned _
    and last Clock.monotonic returned now
    and now - watcher.listened_at <= 5s

  var watcher = Watcher(folders, settle, :single_check(none))
  loop {
    watcher.round()
    now = Clock.monotonic()
    has_work = watcher.has_jobs or watcher.plan_expires_at < MonotonicTime.distant_future()
    if not has_work and now - watcher.listened_at <= trusted_for { return watcher.board }
  }
}

// Keeps the noticeboard up to date until it's canceled.
pub fn watch(folders: Folders, settle: Duration) {
  claim before Noticeboard.post(board, confirmed_at) {
    last Watcher.round(watcher) returned _
      and board.is_right(watcher.follower.inventory, watcher.evidence)
      and confirmed_at == watcher.listened_at
  }

  var watcher = Watcher(folders, settle, :live)
  while not tasks.is_canceled() {
    watcher.round()
    Noticeboard.post(watcher.board, watcher.listened_at)
  }
}

// Besides the regular sweeps, there's one just before any card is cleared, which is when a missed
// change would matter most.
fn Watcher.round(edit self) {
  proved require @is_up_to_date()
  claim @is_up_to_date()
  claim Follower.sweep called or (old @safe_cards).has_all(@safe_cards)
  claim before Watcher.update(_, is_swept) { not is_swept or Follower.sweep returned _ }

  var needs_sweep = Clock.monotonic() >= @next_sweep
  if not needs_sweep { needs_sweep = not @update(is_swept: false) }
  if needs_sweep {
    @sweep()
    _ = @update(is_swept: true)
  }

  @mode.end_round(Clock.monotonic())
}

fn Watcher.sweep(edit self) {
  started = Clock.monotonic()
  @follower.sweep()
  @evidence.keep_only(@follower.inventory.versions())

  // Sweeps of a large archive are spaced out, to leave its disk free for copying.
  ended = Clock.monotonic()
  @next_sweep = ended + max(min_sweep_interval, (ended - started) * 10)
}

// Returns false, and leaves the board as it was, if clearing a card has to wait for a sweep.
fn Watcher.update(edit self, is_swept: Bool) -> Bool {
  claim if is_swept { result } else { (old @safe_cards).has_all(@safe_cards) }
  claim if result and (is_swept or (old self).is_up_to_date()) { @is_up_to_date() }

  // Even if the board is left as it was, no card stays on it as safe that's known not to be.
  claim result or every name in @safe_cards {
    @follower.inventory.cards.get(name) is some(card)
      and right_verdict(@follower.inventory, @evidence, name, card) is :safe
  }

  // Nor does a record stay on it as KEPT.
  claim result or every line in @board.records {
    if line.status is :kept {
      @follower.inventory.shelf is some(shelf)
        and shelf.records.get(line.name) is some(record)
        and is_kept(@follower.inventory, @evidence, record)
    }
  }

  @follower.listen(round_time)
  @listened_at = Clock.monotonic()
  has_changed = @follower.catch_up()

  now = Clock.monotonic()
  findings = Jobs.take_findings()
  if not is_swept and not has_changed and findings.is_empty() and now < @plan_expires_at {
    return true
  }

  @evidence.forgive(@follower.take_written())
  for finding in findings {
    @evidence.record(finding, @mode.retry_at(finding, @evidence, now))
  }

  timing = Timing { now, settle: @settle, cutoff: @mode.cutoff() }
  var plan = Plan(@follower.inventory, @evidence, timing)
  if is_swept and not plan.unrecorded_cards().is_empty() {
    @save_records(plan.unrecorded_cards())
    plan = Plan(@follower.inventory, @evidence, timing)
  }

  var safe_cards = plan.safe_cards()
  while not is_swept and not @newly_finished(plan).is_empty() {
    invariant plan.is_right(@follower.inventory, @evidence)
    invariant every name: Text {
      safe_cards.has(name) == any card in plan.cards { card.name == name and card.verdict is :safe }
    }

    if safe_cards.has_all(@safe_cards) and not @withdraws_a_record(plan) { return false }

    // A withdrawal mustn't wait for the sweep, so the finished cards wait for the next round.
    @follower.doubt(@newly_finished(plan))
    plan = Plan(@follower.inventory, @evidence, timing)
    safe_cards = plan.safe_cards()
  }

  var next = Board(@follower.inventory, @evidence, plan, @root_names)
  next.warnings.append(@follower.warnings().map(warning => printable(warning)))
  (@board, @safe_cards) = (Frozen.of(next), safe_cards)
  @unrecorded_cards = plan.unrecorded_cards()
  @has_jobs = not plan.agenda.is_empty()
  @plan_expires_at = plan.expires_at
  prove @is_up_to_date()
  Jobs.assign(take plan.agenda)
  true
}

// The cards that need a sweep, either to be cleared or to be recorded.
fn Watcher.newly_finished(self, plan: Plan) -> Set<Text> {
  plan.safe_cards()
    .difference(@safe_cards)
    .union(plan.unrecorded_cards().difference(@unrecorded_cards))
}

fn Watcher.withdraws_a_record(self, plan: Plan) -> Bool {
  kept = Set.of(plan.records.filter_map(record => if record.status is :kept {
    record.name
  } else {
    none
  }))

  @board.records.any(line => line.status is :kept and not kept.has(line.name))
}

fn Watcher.save_records(edit self, cards: Set<Text>) {
  started = Clock.monotonic()
  for name in cards {
    @follower.save_record(name, clips_to_record(@evidence, @follower.inventory.cards[name]))
  }

  // Or else a save that's slow to fail would be due again at once, and the board never be fresh.
  @next_sweep = @next_sweep + (Clock.monotonic() - started)
}
