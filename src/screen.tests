import ./board { RecordLine }
import ./record { RecordName }

fn drawn(edit session: ui.Session, shown: Board) -> Text {
  session.render((edit provider) => with ui.View = edit provider { view(Frozen.of(shown)) }).text()
}

test "every card and every clip can be scrolled to" {
  shown = Board {
    cards: List.filled_by(30, n => Card {
      name: "K{n}",
      verdict: :hold,
      summary: "waiting",
      bytes_left: 1500,
      holdups: List.filled_by(n % 3, clip => Holdup { path: "C{clip}", reason: "no copy" }),
    }),
  }

  var session = ui.Session.new((60, 20))
  first = drawn(edit session, shown)
  expect first.contains("K0   DO NOT WIPE   waiting, 1.5 kB to check")
  expect first.contains("K1  C0  no copy") and not first.contains("K29")

  session.send_event(:key(:end, :plain))
  expect drawn(edit session, shown).contains("K29  C1  no copy")
  session.send_keys("\t")
  session.send_event(:key(:end, :plain))
  expect drawn(edit session, shown).contains("K29  DO NOT WIPE")
}

test "each row has its own card's verdict, and each clip its own card's name" (
  cards: [(Verdict, Bool); 4],
) {
  shown = Board {
    cards: List.filled_by(cards.size, n => Card {
      name: "K{n}",
      verdict: cards[n].0,
      summary: "summary {n}",
      bytes_left: 0,
      holdups: if cards[n].1 { [Holdup { path: "C{n}", reason: "reason {n}" }] } else { [] },
    }),
  }

  var session = ui.Session.new((60, 20))
  text = drawn(edit session, shown)
  for n, (verdict, is_held_up) in cards {
    words = ["SAFE TO WIPE", "DO NOT WIPE ", "EMPTY       "][Int(verdict)]
    expect text.contains("K{n}  {words}  summary {n}")
    expect text.contains("K{n}  C{n}  reason {n}") == is_held_up
  }
}

test "every record and every clip that's short of copies can be scrolled to, on a busy screen" {
  shown = Board {
    cards: List.filled_by(30, n => Card {
      name: "K{n}",
      verdict: :hold,
      summary: "waiting",
      bytes_left: 0,
      holdups: [Holdup { path: "C{n}", reason: "no copy" }],
    }),
    records: List.filled_by(30, n => RecordLine {
      name: RecordName { card: "A", number: "{n + 1}" },
      status: Status.all[min(n / 2, 2)],
      summary: "summary {n + 1}",
      holdups: List.filled_by(if n < 2 { 9 } else { 0 }, clip => Holdup {
        path: "C{clip}",
        reason: "lost",
      }),
    }),
    warnings: ["raid and ssd are on the same disk"],
  }

  var session = ui.Session.new((80, 24))
  first = drawn(edit session, shown)
  expect first.contains("K0   DO NOT WIPE   waiting") and first.contains("K0  C0  no copy")
  expect first.contains("A.2   AT RISK       summary 2")
    and first.contains("A.3   CHECKING      summary 3")
  expect first.contains("A.1  C0  lost") and first.contains("q quit")

  for _ in 0..4 {
    session.send_event(:key(:end, :plain))
    _ = drawn(edit session, shown)
    session.send_keys("\t")
  }

  last = drawn(edit session, shown)
  expect last.contains("A.30  KEPT          summary 30") and last.contains("A.2  C8  lost")
  expect last.contains("K29  DO NOT WIPE") and last.contains("K29  C29  no copy")
}
