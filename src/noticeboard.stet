// Passes the latest board from the watcher to whatever shows it.
import tasks
import ./board { Board }

// A board that hasn't been confirmed for this long may be about a card that's been swapped since.
pub const trusted_for = 5s

pub const posted = tasks.Notify.new()

pub locked port Noticeboard = Notice { post, current }

pub type Notice { latest: (Frozen<Board>, MonotonicTime)? = none }

pub fn Notice.new() -> Notice { Notice {} }

pub fn Notice.post(edit self, board: Frozen<Board>, confirmed_at: MonotonicTime) {
  claim @latest is some((latest, since)) and latest == board and since == confirmed_at

  @latest = (board, confirmed_at)
  posted.wake_all()
}

// Returns none until the first look at the folders is done.
pub fn Notice.current(self, now: MonotonicTime) -> Frozen<Board>? {
  claim if result is some(shown)
      and (shown.cards.any(card => card.verdict is :safe)
        or shown.records.any(line => line.status is :kept)) {
    @latest is some((latest, confirmed_at)) and latest == shown and now - confirmed_at <= 5s
  }

  claim if @latest is some((latest, confirmed_at)) and now - confirmed_at <= 5s { result == latest }

  (latest, confirmed_at) = try @latest
  if now - confirmed_at <= trusted_for { latest } else { Frozen.of(latest.unconfirmed()) }
}
