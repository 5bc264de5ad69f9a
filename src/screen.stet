// Shows the board on a terminal.
import printf
import screen_io
import terminal
import extra/term_ui as ui
import extra/tui { Run, Style }
import ./board { Board, Card, Holdup, RecordLine }
import ./clearance { Verdict }
import ./guard { Status }
import ./noticeboard { Noticeboard }

// Runs until the user quits. The board is on the alternate screen, so none of it is left behind to
// be mistaken for a live one.
pub fn show(screen: terminal.Screen) {
  var no_state = false
  options = ui.Options { redraw_on: noticeboard.posted, uses_mouse: false }
  with screen_io.ScreenIo = screen.io() {
    _ = ui.run(edit no_state, options, (edit _, edit provider) => with ui.View = edit provider {
      // The board has to be drawn again when it goes stale, which nothing announces.
      _ = ui.every("refresh", 500ms)
      view(Noticeboard.current(Clock.monotonic()))
    })
  }
}

fn view(current: Frozen<Board>?) {
  if current is some(shown) {
    ui.with_size((_, rows) => sections(shown, rows))
  } else {
    ui.panel("Cards", () => ui.label("Looking through the folders…"))
    ui.spacer()
  }

  ui.label(" ↑ ↓ scroll   tab other list   q quit", style: Style { dim: true })
  if ui.is_pressed(:char('q')) { ui.quit() }
}

fn sections(shown: Board, rows: Int) {
  // Records take two more panels, which leaves less of the screen for the cards.
  card_rows = rows / if shown.records.is_empty() { 2 } else { 3 }
  ui.autofocus("holdups")
  ui.panel("Cards", () => {
    if shown.cards.is_empty() { return ui.label("No cards.") }
    height = min(shown.cards.size, max(card_rows, 1))
    name_width = shown.name_width()
    ui.scroll_list(
      "cards",
      shown.cards.size,
      height: :fixed(height),
      index => card_row(shown.cards[index], name_width),
    )
  })

  if not shown.records.is_empty() { ui.panel("Records", () => records(shown, max(rows / 6, 1))) }

  for warning in shown.warnings {
    ui.text(" Warning: {warning}", style: Style { color: :yellow })
  }

  ui.panel("Holding them up", () => holdups(shown))
  if shown.records.any(line => not line.shortages.is_empty()) {
    ui.panel("Short of copies", () => shortages(shown.records))
  }
}

table badge_style(verdict: Verdict) -> Style {
  :safe  => Style { color: :green, reverse: true, bold: true }
  :hold  => Style { color: :red, bold: true }
  :empty => Style { dim: true }
}

fn card_row(card: Card, name_width: Int) {
  runs = [
    Run { text: "{board.padded(card.name, name_width)} ", style: Style { bold: true } },
    Run { text: " {board.headline(card.verdict)} ".pad_end(14), style: badge_style(card.verdict) },
    Run { text: " {card.summary}" },
    Run { text: work_left(card), style: Style { dim: true } },
  ]

  ui.styled_text(runs, wraps: false)
}

fn work_left(card: Card) -> Text {
  if card.bytes_left == 0 { return "" }
  bytes = Int.of(card.bytes_left) else return ", exabytes to check"
  ", {printf.format_size(bytes, :decimal)} to check"
}

fn holdups(shown: Board) {
  count = shown.cards.sum(card => card.holdups.size)
  ui.scroll_list("holdups", Size(count), index => holdup(shown.cards, index))
}

// Draws one item of the list that all the cards' holdups make up together.
fn holdup(all_cards: [Card], index: Size) {
  var within = index
  for card in all_cards {
    if card.holdups.get(within) is some(item) { return clip_row(card.name, item) }
    within -= card.holdups.size
  }
}

fn clip_row(owner: Str, item: Holdup) {
  ui.styled_text([
    Run { text: "{owner}  ", style: Style { bold: true } },
    Run { text: "{item.path}  ", style: Style { color: :cyan } },
    Run { text: item.reason },
  ])
}

fn records(shown: Board, max_height: Int) {
  (count, name_width) = (shown.records.size, shown.record_name_width())
  ui.scroll_list(
    "records",
    count,
    height: :fixed(min(count, max_height)),
    index => record_row(shown.records[index], name_width),
  )
}

// KEPT isn't reversed, so that it can't be mistaken for SAFE TO WIPE from across the set.
table status_style(status: Status) -> Style {
  :at_risk  => Style { color: :red, bold: true }
  :checking => Style { color: :yellow }
  :kept     => Style { color: :green }
}

fn record_row(line: RecordLine, name_width: Int) {
  runs = [
    Run { text: "{board.padded(line.name.shown(), name_width)} ", style: Style { bold: true } },
    Run {
      text: " {board.status_word(line.status)} ".pad_end(14),
      style: status_style(line.status),
    },
    Run { text: " {line.summary}" },
  ]

  ui.styled_text(runs, wraps: false)
}

fn shortages(lines: [RecordLine]) {
  count = lines.sum(line => line.shortages.size)
  ui.scroll_list("shortages", Size(count), index => shortage(lines, index))
}

fn shortage(lines: [RecordLine], index: Size) {
  var within = index
  for line in lines {
    if line.shortages.get(within) is some(item) { return clip_row(line.name.shown(), item) }
    within -= line.shortages.size
  }
}
