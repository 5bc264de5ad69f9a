// Shows the board on a terminal.
import printf
import screen_io
import terminal
import extra/term_ui as ui
import extra/tui { Run, Style }
import ./board { Board, Card, Holdup, Line }
import ./clearance { Verdict }
import ./guard { Status }
import ./noticeboard { Noticeboard }

// Runs until the user quits. The board is on the alternate screen, so none of it is left behind to
// be mistaken for a live one.
pub fn show(screen: terminal.Screen) {
  var no_state = false
  options = ui.Options { redraw_on: noticeboard.posted, uses_mouse: false }
  with screen_io.ScreenIo = screen.io() {
    _ = ui.run(edit no_state, options, (edit _, edit provider) => with ui.View = edit provider {
      // The board has to be drawn again when it goes stale, which nothing announces.
      _ = ui.every("refresh", 500ms)
      view(Noticeboard.current(Clock.monotonic()))
    })
  }
}

fn view(current: Frozen<Board>?) {
  if current is some(shown) {
    ui.with_size((_, rows) => sections(shown, rows))
  } else {
    ui.panel("Cards", () => ui.label("Looking through the folders…"))
    ui.spacer()
  }

  ui.label(" ↑ ↓ scroll   tab other list   q quit", style: Style { dim: true })
  if ui.is_pressed(:char('q')) { ui.quit() }
}

fn sections(shown: Board, rows: Int) {
  // Records take two more panels, which leaves less of the screen for the cards.
  card_rows = rows / if shown.records.is_empty() { 2 } else { 3 }
  ui.autofocus("holdups")
  ui.panel("Cards", () => {
    if shown.cards.is_empty() { return ui.label("No cards.") }
    line_list("cards", shown.cards, card_rows, (card, label_width) => {
      line_row(card, label_width, verdict_style(card.verdict), note: work_left(card))
    })
  })

  if not shown.records.is_empty() {
    ui.panel(
      "Records",
      () => line_list("records", shown.records, rows / 6, (record, label_width) => {
        line_row(record, label_width, status_style(record.status))
      }),
    )
  }

  for warning in shown.warnings {
    ui.text(" Warning: {warning}", style: Style { color: :yellow })
  }

  ui.panel("Holding them up", () => holdup_list("holdups", shown.cards))
  if shown.records.any(record => not record.holdups.is_empty()) {
    ui.panel("Short of copies", () => holdup_list("shortages", shown.records))
  }
}

table verdict_style(verdict: Verdict) -> Style {
  :safe  => Style { color: :green, reverse: true, bold: true }
  :hold  => Style { color: :red, bold: true }
  :empty => Style { dim: true }
}

// KEPT isn't reversed, so that it can't be mistaken for SAFE TO WIPE from across the set.
table status_style(status: Status) -> Style {
  :at_risk  => Style { color: :red, bold: true }
  :checking => Style { color: :yellow }
  :kept     => Style { color: :green }
}

fn work_left(card: Card) -> Text {
  if card.bytes_left == 0 { return "" }
  bytes = Int.of(card.bytes_left) else return ", exabytes to check"
  ", {printf.format_size(bytes, :decimal)} to check"
}

// `draw_row` is given a line, and the width of the widest label.
fn line_list<L: Line>(name: Str, lines: [L], max_rows: Int, draw_row: fn(L, Int)) {
  (height, label_width) = (min(lines.size, max(max_rows, 1)), board.label_width(lines))
  ui.scroll_list(
    name,
    lines.size,
    height: :fixed(height),
    index => draw_row(lines[index], label_width),
  )
}

fn line_row(line: any Line, label_width: Int, badge_style: Style, note: Str = "") {
  runs = [
    Run { text: "{board.padded(line.label(), label_width)} ", style: Style { bold: true } },
    Run { text: " {line.badge()} ".pad_end(14), style: badge_style },
    Run { text: " {line.detail()}" },
    Run { text: note, style: Style { dim: true } },
  ]

  ui.styled_text(runs, wraps: false)
}

// Shows all these lines' lists as one.
fn holdup_list(name: Str, lines: [any Line]) {
  count = lines.sum(line => line.list().size)
  ui.scroll_list(name, Size(count), index => {
    var within = index
    for line in lines {
      if line.list().get(within) is some(holdup) { return holdup_row(line.label(), holdup) }
      within -= line.list().size
    }
  })
}

fn holdup_row(owner: Str, holdup: Holdup) {
  ui.styled_text([
    Run { text: "{owner}  ", style: Style { bold: true } },
    Run { text: "{holdup.path}  ", style: Style { color: :cyan } },
    Run { text: holdup.reason },
  ])
}
