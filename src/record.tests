import sha256
import system

const take_1 = "f71559e36883b462059db60a759e1285046c8d84e9930b4671f45a7e2417ab0b"
const take_2 = "7975209129d2e8a4a9e7cf33d09daa9dbe3ba786a39d4e6063a6506f0afda773"

test "a record has a line for each clip, in order of path" {
  clips = Map.of([("take 2.wav", "take 2\n"), ("C1.MP4", "take 1\n")], ((path, bytes)) => {
    (copy path, Fingerprint { size: bytes.size, digest: sha256.sha256(bytes) })
  })

  expect format(clips) == "{take_1} 7 C1.MP4\n{take_2} 7 take 2.wav\n"
  expect parse("{take_2} 7 take 2.wav\n{take_1} 7 C1.MP4\n") == clips
}

// One that didn't would never serve, and another would be saved at every sweep.
test "a record reads back, whatever its clips are named" (files: List<(List<u8>, Fingerprint)>) {
  odd = each(" ", "\n", "\r", `\`, "\u{feff}", "\u{202e}")
  clips = Map.of(files, ((name, clip)) => {
    (printable(system.decode_file_name(concat([odd, name, odd]))), clip)
  })

  expect parse(format(clips)) == if clips.is_empty() { none } else { some(clips) }
}

test "one bad line makes a record malformed" {
  good = "{take_2} 7 C2.MP4\n"
  for bad in [
    "{take_1} 7 C1.MP4",
    "{take_1} 7 C1.MP4\r\n",
    "{take_1} 7 \u{1b}[2J\n",
    "{take_1} 7 \n",
    "{take_1} 7\n",
    "{take_1}  7 C1.MP4\n",
    "{take_1} +7 C1.MP4\n",
    "{take_1} -7 C1.MP4\n",
    "{take_1} 07 C1.MP4\n",
    "{take_1} 99999999999999999999 C1.MP4\n",
    "{take_1.upper_ascii()} 7 C1.MP4\n",
    "{take_1[2..]} 7 C1.MP4\n",
    "{take_1}00 7 C1.MP4\n",
    "g{take_1[1..]} 7 C1.MP4\n",
    "{take_1} 7 C2.MP4\n",
    "\n",
  ] {
    expect parse(good + bad) is none
  }

  expect parse(concat(["{take_1} 7 ", [0xff], "\n"])) is none
  expect parse("") is none and parse(good) is not none
}

test "only a card's name and a number from 1 name a record" {
  expect RecordName.of_file("A001.10.record") == RecordName { card: "A001", number: "10" }
  expect RecordName.of_file(".A.2.1.record") == RecordName { card: ".A.2", number: "1" }
  for other in [
    "notes.txt", "A.record", "1.record", ".1.record", "A..record", "A.0.record", "A.01.record",
    "A.+1.record", "A.1.RECORD", "A.1.record~",
  ] {
    expect RecordName.of_file(other) is none
  }
}

test "the next record has the next number, and sorts later" (drawn: u64) {
  number = i128(drawn) * each(1, 1000) + each(1, 999)
  name = RecordName { card: "A", number: "{number}" }
  expect name.next().file_name() == "A.{number + 1}.record"
  expect name.order() < name.next().order()
}
