import ./board { Card, Holdup, RecordLine }
import ./clearance { Verdict }
import ./record { RecordName }

fn held(name: Str, paths: [Str]) -> Card {
  holdups = paths.map(path => Holdup { path, reason: "no copy" })
  Card { name, verdict: :hold, summary: "{paths.size} to go", bytes_left: 0, holdups }
}

test "only what has changed is printed" {
  before = Board { cards: [held("A", ["1", "2"]), held("B", [])], warnings: ["unplugged"] }
  after = Board { cards: [held("A", ["2", "3", "4"])], warnings: ["slow"] }
  expect changes(before, before).is_empty()
  expect changes(before, after) == [
    "B: gone",
    "A: DO NOT WIPE, 3 to go",
    "A/1: no longer listed",
    "A/3: no copy",
    "A/4: no copy",
    "Warning: slow",
    "No longer so: unplugged",
  ]
}

test "a record's changes are printed, and a card that's named like it hides none" {
  kept = RecordLine { name: RecordName.first("A"), status: :kept, summary: "1 of 1" }
  at_risk = RecordLine {
    ..kept,
    status: :at_risk,
    summary: "0 of 1",
    holdups: [Holdup { path: "C1", reason: "no copy" }],
  }

  cards: List<Card> = [held("Record A.1", ["C1"])]
  expect changes(Board { cards, records: [kept] }, Board { cards, records: [at_risk] })
    == ["Record A.1: AT RISK, 0 of 1", "Record A.1/C1: no copy"]
  expect changes(Board { cards, records: [at_risk] }, Board { cards })
    == ["Record A.1: gone", "Record A.1/C1: no longer listed"]
}

type Name = a | b | c
type Sketch = List<(Name, Verdict, List<Name>)> where it.size <= 3

fn board_from(sketch: Sketch) -> Board {
  cards = Map.of(sketch, ((name, verdict, clips)) => {
    (name, Card { ..held(name.name, Set.of(clips).map(clip => clip.name)), verdict })
  })

  Board { cards: cards.values() }
}

test "the journal's latest word on each card and clip is what the board says" (
  sketches: List<Sketch>,
) {
  var shown = Board {}, said = Map<Text, Text>()
  for sketch in sketches {
    current = board_from(sketch)
    for line in changes(shown, current) {
      (subject, some(state)) = line.cut_text(": ") else panic("each line has a subject")
      if state is "gone" | "no longer listed" {
        said.swap_remove(subject)
      } else {
        said[subject] = state
      }
    }

    expect said.size == current.cards.sum(card => 1 + card.holdups.size)
    for card in current.cards {
      words = ["SAFE TO WIPE", "DO NOT WIPE", "EMPTY"][Int(card.verdict)]
      expect said.get(card.name) == "{words}, {card.summary}"
      expect card.holdups.all(holdup => said.get("{card.name}/{holdup.path}") == holdup.reason)
    }

    shown = current
  }
}
