// What a record is called, and what it says.
import codec
import ./printing { printable }

// A size and a SHA-256. Once its card is wiped, this is all that a clip is known by.
pub data Fingerprint { size: Size, digest: [u8; 32] }

// Each clip, by its path as the board shows it.
pub type Clips = Map<Text, Fingerprint>

// The number is kept as its digits, since a name that was made by hand can have any amount of them.
pub data RecordName { card: Text, number: Text }

pub fn RecordName.first(card: Str) -> RecordName { RecordName { card, number: "1" } }

pub fn RecordName.of_file(file_name: Str) -> RecordName? {
  (card, some(number)) = (try file_name.strip_suffix(".record")).cut_last('.') else return none
  if card.is_empty() or number == "0" or not is_number(number) { return none }
  RecordName { card, number }
}

fn is_number(text: Str) -> Bool {
  not text.is_empty()
    and text.bytes.all(byte => byte.is_digit())
    and (text == "0" or not text.starts_with("0"))
}

pub fn RecordName.file_name(self) -> Text { "{@card}.{@number}.record" }

pub fn RecordName.shown(self) -> Text { "{printable(@card)}.{@number}" }

// Sorts by card, and then by number.
pub fn RecordName.order(self) -> (Str, Int, Str) { (@card, @number.size, @number) }

pub fn RecordName.next(self) -> RecordName {
  raised = @number.bytes.find_last_where(digit => digit != '9')
    else return RecordName { card: @card, number: "1" + "0".repeat(@number.size) }
  zeros = "0".repeat(@number.size - raised - 1)
  RecordName { card: @card, number: "{@number[..raised]}{Char(@number[raised] + 1)}{zeros}" }
}

pub fn format(clips: Clips) -> Text {
  var text = ""
  for path in clips.keys().sorted() {
    text.add("{codec.hex(clips[path].digest)} {clips[path].size} {path}\n")
  }

  text
}

// Returns none for a record that's empty or malformed. One that was cut short usually lacks its
// last newline.
pub fn parse(contents: [u8]) -> Clips? {
  var clips = Clips()
  for line in (try (try contents.utf8()).strip_suffix("\n")).split('\n') {
    (path, clip) = try parse_line(line)
    if clips.has(path) { return none }
    clips[path] = clip
  }

  clips
}

fn parse_line(line: Str) -> (Str, Fingerprint)? {
  (hex, some(rest)) = line.cut(' ') else return none
  (digits, some(path)) = rest.cut(' ') else return none
  if hex.size != 64 or hex != hex.lower_ascii() or not is_number(digits) { return none }
  if path.is_empty() or path.chars.any(char => char.is_unsafe_to_print()) { return none }

  var digest = [u8(0); 32]
  for at, byte in try codec.from_hex(hex) { digest[at] = byte }
  (path, Fingerprint { size: try Size.of(try digits.to_int()), digest })
}
