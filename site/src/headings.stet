// Reads a line that's written as a setup's heading. It may still be a shot, as `stations` explains.
import unicode

// A heading is read by words and not by columns, so that `Stn: C` and `SETUP,A,,,` both are one.
const word_breaks = ascii_set(" \t,;:\"")

pub type Keyword = setup | station | stn

pub data Heading { keyword: Keyword = :setup, name: Text = "Unnamed", note: Text = "" }

// Returns none unless the line begins with a keyword.
pub fn read(line: Str) -> Heading? {
  plain = with_plain_spaces(line)
  (word, rest) = cut_word(plain)
  keyword = try Keyword.from_name(word.lower_ascii())
  (name, note) = cut_word(rest)
  if name.is_empty() { return Heading { keyword } }
  Heading { keyword, name, note: without_breaks(note) }
}

// Returns the first word, and what follows it. The word is empty if there's none.
pub fn cut_word(text: Str) -> (Str, Str) {
  rest = text[text.bytes.skip(0, word_breaks)..]
  end = rest.bytes.find_in(word_breaks) else rest.size
  (rest[..end], rest[end..])
}

// A no-break space or a byte order mark can't be seen, so it mustn't hide a heading.
fn with_plain_spaces(text: Str) -> Text {
  if text.is_ascii() { text } else { unicode.words(text).join(" ") }
}

// A spreadsheet pads a short row with separators.
fn without_breaks(text: Str) -> Str {
  last = text.bytes.find_last_where(byte => not word_breaks.has(byte)) else return ""
  text[text.bytes.skip(0, word_breaks)..last + 1]
}
