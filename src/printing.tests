import system

test "no two names are printed alike, and every one is safe to print" {
  // These include what a name could imitate an escape with.
  pieces: List<List<u8>> = [`\`, "x", "09", "ff", "\t", "\n", "�", "\u{202e}", "न"].map(
    piece => copy piece.bytes
  ) + [[0xfe], [0xff]]
  var names: List<List<u8>> = [[]]
  for _ in 0..4 {
    names = [[]] + names.flat_map(name => pieces.map(piece => name + piece))
  }

  var printed_for = Map<Text, List<u8>>()
  for name in names {
    shown = printable(system.decode_file_name(name))
    expect printed_for.get_or_insert(shown, name) == name
    expect not shown.chars.any(c => c.is_unsafe_to_print())
  }

  expect printable("नाच 1.mp4") == "नाच 1.mp4"
  expect printable(system.decode_file_name([0xfe, '\\', '\n'])) == `\xfe\\\x0a`
}
