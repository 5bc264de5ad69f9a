import system { FakeDisk }

with Fs, Disk, FileInfo, FileControl = FakeDisk.new()

test "each folder in the cards folder is a card, unless it holds a backup root" {
  for path in ["A/x", "AB/x", "AB1/backups/x", "notes.txt"] { Fs.files["media/{path}"] = [] }
  file_details.make_symlink("A", "media/link")
  survey = Folders { cards: "media", roots: ["media/AB1/backups", "unplugged"] }.survey()
  expect survey.tops.keys() == [:root(0), :root(1), :card("A"), :card("AB")]
  expect survey.unchecked == Map.of_pairs([("link", Unchecked.link), ("notes.txt", :not_folder)])
  expect survey.tops[:root(0)] is not none and survey.tops[:root(1)] is none
}

test "a missing cards folder is reported" {
  expect Folders { cards: "media", roots: [] }.survey().failure == "no such file or folder"
}

test "roots that overlap are found, however they're spelled" {
  Fs.files["raid/x"] = []
  file_details.make_symlink("raid", "alias")
  others: List<Path> = ["raid/", "alias", "raid/new", "alias/new"]
  for other in others {
    expect Folders { cards: "media", roots: ["raid", other] }.overlap() is not none
  }

  expect Folders { cards: "raid/cards", roots: ["raid", "raid2"] }.overlap() is not none
  expect Folders { cards: ".", roots: ["raid", "raid2"] }.overlap() is none
}

test "roots have short names unless those clash" {
  expect Folders { cards: "c", roots: ["/mnt/raid/", "ssd"] }.root_names() == ["raid", "ssd"]
  expect Folders { cards: "c", roots: ["a/day", "b/day"] }.root_names() == ["a/day", "b/day"]
}

test "whichever call fails, a card isn't left out in silence" {
  for path in ["media/A/x", "media/B/x", "raid/x"] { Fs.files[path] = [] }
  Fs.failing_calls = [each(0..20)]
  survey = Folders { cards: "media", roots: ["raid"] }.survey()
  cards = survey.tops.keys().filter(place => place is :card(_))
  expect cards == if survey.failure is none { [Place.card("A"), :card("B")][..] } else { [] }
}

test "cards that weren't named are skipped, and a name with no line gets one, all in order" {
  for path in ["A/x", "C/x", "D/backups/x", "E/x", "notes.txt"] { Fs.files["media/{path}"] = [] }
  only = Set<Text>.of(["notes.txt", "D", "C", "B", "A/"])
  survey = Folders { cards: "media", roots: ["media/D/backups"], only }.survey()
  expect survey.tops.keys() == [:root(0), :skipped_card("A"), :card("C"), :skipped_card("E")]
  expect survey.unchecked.into_list() == [
    ("A", :not_named),
    ("A/", :no_such_card),
    ("B", :no_such_card),
    ("D", :no_such_card),
    ("E", :not_named),
    ("notes.txt", :not_folder),
  ]
}
