// Splits pasted lines into columns, whether they come from a spreadsheet, a CSV file or a notebook.
import unicode

// The failure of every function that reads a line.
pub data Unreadable { message: Text }

pub const most_words_in_name = 3

// Some instruments and word processors end a line with one of these.
const other_breaks: List<Text> = ["\r\n", "\r", "\u{b}", "\u{c}", "\u{85}", "\u{2028}", "\u{2029}"]

const separators = ascii_set("\t;,")

// Returns the line's columns, trimmed. An empty one keeps its place, so that the numbers after it
// don't shift. A comment has no columns.
pub fn split(line: Str) -> List<Text> {
  if is_comment(line) { return [] }
  if separator_of(line) is some(separator) { return split_at(line, separator) }
  words = unicode.words(line).list().map(word => Text(word))
  if words.is_empty() or not words[0].starts_with("\"") { return words }

  // Spaces would cut a note into words, so only the name's quotes count.
  spaced = words.join(" ")
  (name, rest) = cut_column(spaced, ' ')
  if unicode.words(name).size > most_words_in_name { return [spaced] }
  [name] + unicode.words(rest else "").map(word => Text(word))
}

// Each column is read before the next is looked at. A CSV reader would refuse the whole line for a
// stray quote in its note, as in `2" flake`.
pub fn split_at(line: Str, separator: Ascii) -> List<Text> {
  if not line.has('"') {
    return line.split(separator).list().map(cell => Text(unicode.trim(cell)))
  }

  var cells = List<Text>(), rest = line
  loop {
    (cell, after) = cut_column(rest, separator)
    cells.push(cell)
    rest = after else return cells
  }
}

// Returns the first column, and what follows its separator. If it begins with a quote, a separator
// that's in quotes doesn't end it.
fn cut_column(text: Str, separator: Ascii) -> (Text, Str?) {
  may_be_quoted = unicode.trim(text.cut(separator).0).starts_with("\"")
  var is_quoted = false
  for at, byte in text.bytes {
    if byte == '"' and may_be_quoted { is_quoted = not is_quoted }
    if byte == separator and not is_quoted { return (unquoted(text[..at]), text[at + 1..]) }
  }

  (unquoted(text), none)
}

// Trims a column, and takes off its quotes if they're as CSV has them.
fn unquoted(column: Str) -> Text {
  written = unicode.trim(column)
  inner = written.strip_prefix("\"")?.strip_suffix("\"") else return written
  if not inner.has('"') { return unicode.trim(inner) }
  if inner.replace(`""`, "").has('"') { written } else { unicode.trim(inner.replace(`""`, `"`)) }
}

// Writes a line that `split` takes apart again. Only the first column may be free text.
pub fn join(cells: [Text]) -> Text {
  spaced = cells.join(" ")
  if split(spaced) == cells { return spaced }

  // A line's first separator is the one that counts, even if it's in quotes.
  separator = Char(separator_of(cells[0]) else ',')
  plain = cells.join("{separator}")
  if split(plain) == cells { return plain }
  quoted = "\"{cells[0].replace("\"", "\"\"")}\""
  ([quoted] + cells[1..]).join("{separator}")
}

// "#12" is how some digs number their finds, so it mustn't vanish as a comment.
fn is_comment(line: Str) -> Bool {
  rest = unicode.trim(line).strip_prefix("#") else return false
  rest.is_empty() or not rest[0].is_digit()
}

// Returns none if spaces separate the columns. A separator that first appears after more words than
// a name can have is just punctuation in a note.
pub fn separator_of(line: Str) -> Ascii? {
  at = try line.bytes.find_in(separators)
  if line[..at].words().list().size > most_words_in_name { return none }
  Ascii.of(line[at])
}

// Returns the line without the empty columns at its start, whatever separates them. A spreadsheet
// gives those for a row that's too far to the right.
pub fn unshifted(line: Str) -> Str {
  var rest = line
  while rest.cut_in(separators) is (first, some(after)) and unquoted(first).is_empty() {
    rest = after
  }

  rest
}

// Returns the words that a line's name is at the start of, even if the line can't be read. There's
// no telling how many are the name's, since a stray comma, as in `M1 99,4 200`, makes the first
// column "M1 99".
pub fn opening_words(line: Str) -> List<Text> {
  start = unicode.trim(unshifted(line).cut_in(separators).0)
  unicode.words(start.trim_prefix("\"")).map(word => Text(word))
}

pub fn are_blank(cells: [Text]) -> Bool { cells.all(cell => cell.is_empty()) }

pub fn have_digits(cells: [Text]) -> Bool { cells.any(cell => has_digit(cell)) }

pub fn has_digit(text: Str) -> Bool { text.bytes.any(byte => byte.is_digit()) }

// Reads a column as a number, with a decimal point or a decimal comma.
pub fn number(cells: [Text], index: Size, title: Str) -> F64 {
  cell = cells.get(index) else ""
  if cell.is_empty() { fail Unreadable { message: "The {title} is missing." } }
  to_number(cell) else fail Unreadable { message: "The {title} has to be a number, not “{cell}”." }
}

pub fn to_number(cell: Str) -> F64? { cell.replace(",", ".").replace("−", "-").to_float() }

// Joins the columns from `index` on, which are free text.
pub fn note(cells: [Text], index: Size) -> Text {
  cells[min(index, cells.size)..].filter(cell => not cell.is_empty()).join(" ")
}

// Ends every line with a newline. Any other break would hide the line after it in a note.
pub fn with_newlines(text: Str) -> Text {
  var plain = Text(text)
  for other in other_breaks {
    if plain.contains(other) { plain = plain.replace(other, "\n") }
  }

  plain
}

// Whether the text already has these lines, one after another.
pub fn has_lines(text: Str, lines: Str) -> Bool { "\n{text}\n".contains("\n{lines}\n") }

// Returns the text with more lines after it.
pub fn append(text: Str, more: Str) -> Text {
  if text.is_empty() or text.ends_with("\n") { "{text}{more}" } else { "{text}\n{more}" }
}
