// How a name is shown, on the board and in a record.
import system

// Spells out control characters and invalid bytes, as in \x0a, so that different names stay
// different.
pub fn printable(text: Str) -> Text {
  var shown = ""
  for char in text.chars {
    if char.is_unsafe_to_print() {
      for byte in system.raw_name_bytes("{char}") { shown.add("\\x{byte.hex(2)}") }
    } else if char == '\\' {
      shown.add(`\\`)
    } else {
      shown.push_char(char)
    }
  }

  shown
}
