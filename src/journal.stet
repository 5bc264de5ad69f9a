// Shows the board in a file or a pipe, as a line for each thing on it that changes.
import io
import ./board { Board }
import ./noticeboard { Noticeboard }

// Prints until it's canceled.
pub fn print_changes() {
  var shown = Frozen.of(Board {})
  while noticeboard.posted.wait(500ms) is :woke | :timed_out {
    current = Noticeboard.current(Clock.monotonic()) else continue
    if current == shown { continue }

    now = Clock.now()
    io.write_stdout(changes(shown, current).map(line => "{now} {line}\n").join(""))
    shown = current
  }
}

// The cards' own lines come first, since one of them may withdraw a clearance.
fn changes(before: Board, after: Board) -> List<Text> {
  var lines = differences(statuses(before), statuses(after), "gone")
  lines.append(differences(record_statuses(before), record_statuses(after), "gone"))
  lines.append(differences(holdups(before), holdups(after), "no longer listed"))
  lines.append(differences(shortages(before), shortages(after), "no longer listed"))
  for warning in after.warnings {
    if not before.warnings.has(warning) { lines.push("Warning: {warning}") }
  }

  for warning in before.warnings {
    if not after.warnings.has(warning) { lines.push("No longer so: {warning}") }
  }

  lines
}

fn statuses(shown: Board) -> Map<Text, Text> {
  Map.of(shown.cards, card => (card.name, "{board.headline(card.verdict)}, {card.summary}"))
}

fn holdups(shown: Board) -> Map<Text, Text> {
  var reasons = Map<Text, Text>()
  for card in shown.cards {
    for holdup in card.holdups { reasons["{card.name}/{holdup.path}"] = holdup.reason }
  }

  reasons
}

fn record_statuses(shown: Board) -> Map<Text, Text> {
  Map.of(
    shown.records,
    line => ("Record {line.name.shown()}", "{board.status_word(line.status)}, {line.summary}"),
  )
}

fn shortages(shown: Board) -> Map<Text, Text> {
  var reasons = Map<Text, Text>()
  for line in shown.records {
    name = line.name.shown()
    for shortage in line.shortages { reasons["Record {name}/{shortage.path}"] = shortage.reason }
  }

  reasons
}

fn differences(before: Map<Text, Text>, after: Map<Text, Text>, if_removed: Str) -> List<Text> {
  var lines = List<Text>()
  for subject, _ in before {
    if not after.has(subject) { lines.push("{subject}: {if_removed}") }
  }

  for subject, state in after {
    if before.get(subject) != state { lines.push("{subject}: {state}") }
  }

  lines
}
