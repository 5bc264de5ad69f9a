import ./board { Card, Holdup }

fn held(name: Str, paths: [Str]) -> Card {
  holdups = paths.map(path => Holdup { path, reason: "no copy" })
  Card { name, verdict: :hold, summary: "{paths.size} to go", bytes_left: 0, holdups }
}

test "only what has changed is printed" {
  before = Board { cards: [held("A", ["1", "2"]), held("B", [])], warnings: ["unplugged"] }
  after = Board { cards: [held("A", ["2", "3", "4"])], warnings: ["slow"] }
  expect changes(before, before).is_empty()
  expect changes(before, after) == [
    "B: gone",
    "A: DO NOT WIPE, 3 to go",
    "A/1: no longer listed",
    "A/3: no copy",
    "A/4: no copy",
    "Warning: slow",
    "No longer so: unplugged",
  ]
}
