// The ways in which tests spoil a line.

const stray_keys: List<Text> = ["", "x", " ", ",", ";", "\t", "\""]

// Tries each slip at each place from `start` on, both before the character that's there and in
// place of it. `others` are slips to try besides the usual ones.
pub fn with_each_slip(line: Str, start: Size, others: List<Text>) -> Text {
  slips = stray_keys + others
  at = each(start..line.size)
  "{line[..at]}{slips[each(0..slips.size)]}{line[at + each(0, 1)..]}"
}

// Everything of up to two pieces that can come before a line's name and make it unreadable.
pub fn shifts() -> List<Text> {
  pieces = ["\t", ",", ";", " , ", `"",`]
  pieces.flat_map(first => [Text(first)] + pieces.map(second => "{first}{second}"))
}
