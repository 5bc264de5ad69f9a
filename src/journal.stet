// Shows the board in a file or a pipe, as a line for each thing on it that changes.
import io
import ./board { Board, Line }
import ./noticeboard { Noticeboard }

// Prints until it's canceled.
pub fn print_changes() {
  var shown = Frozen.of(Board {})
  while noticeboard.posted.wait(500ms) is :woke | :timed_out {
    current = Noticeboard.current(Clock.monotonic()) else continue
    if current == shown { continue }

    now = Clock.now()
    io.write_stdout(changes(shown, current).map(line => "{now} {line}\n").join(""))
    shown = current
  }
}

// The cards' own lines come first, since one of them may withdraw a clearance.
fn changes(before: Board, after: Board) -> List<Text> {
  var lines = state_changes("", before.cards, after.cards)
  lines.append(state_changes("Record ", before.records, after.records))
  lines.append(list_changes("", before.cards, after.cards))
  lines.append(list_changes("Record ", before.records, after.records))
  for warning in after.warnings {
    if not before.warnings.has(warning) { lines.push("Warning: {warning}") }
  }

  for warning in before.warnings {
    if not after.warnings.has(warning) { lines.push("No longer so: {warning}") }
  }

  lines
}

fn state_changes<L: Line>(prefix: Str, before: [L], after: [L]) -> List<Text> {
  differences(states(prefix, before), states(prefix, after), "gone")
}

fn list_changes<L: Line>(prefix: Str, before: [L], after: [L]) -> List<Text> {
  differences(reasons(prefix, before), reasons(prefix, after), "no longer listed")
}

fn states(prefix: Str, lines: [any Line]) -> Map<Text, Text> {
  Map.of(lines, line => (prefix + line.label(), "{line.badge()}, {line.detail()}"))
}

fn reasons(prefix: Str, lines: [any Line]) -> Map<Text, Text> {
  var by_subject = Map<Text, Text>()
  for line in lines {
    if line.list().is_empty() { continue }
    owner = prefix + line.label()
    for holdup in line.list() { by_subject["{owner}/{holdup.path}"] = holdup.reason }
  }

  by_subject
}

fn differences(before: Map<Text, Text>, after: Map<Text, Text>, if_removed: Str) -> List<Text> {
  var lines = List<Text>()
  for subject, _ in before {
    if not after.has(subject) { lines.push("{subject}: {if_removed}") }
  }

  for subject, state in after {
    if before.get(subject) != state { lines.push("{subject}: {state}") }
  }

  lines
}
