// A line that can't be read counts against its name, since it may be the very one that would show a
// fault. This file says which names such a line may have, in the log and in the marker list.
import unicode
import ./columns

// A line that couldn't be read. Lines count from 1. In the log, `numbers` are those of the finds
// that it may be a shot to.
pub data Problem { key line: Size, message: Text, numbers: List<Text> = [] }

// Whether a name may end where `rest` begins, among a line's opening words. It may if nothing, a
// stray sign or figures follow it.
fn may_follow_name(rest: Str) -> Bool {
  if rest.strip_prefix(" ") is some(words) {
    begins_with_sign(words) or columns.has_digit(words)
  } else {
    rest.is_empty() or begins_with_sign(rest)
  }
}

fn begins_with_sign(text: Str) -> Bool {
  text.first_chars(1).char_list().any(unicode.is_punctuation_or_symbol)
}

// Returns the names that a line of the log may have. They're whole words, since `F1.2` isn't `F1`.
pub fn names_in_log(line: Str) -> List<Text> {
  words = columns.opening_words(line)
  opening = words.join(" ")
  List
    .filled_by(min(words.size, columns.most_words_in_name), last => words[..last + 1].join(" "))
    .filter(name => may_follow_name(opening[name.size..]))
}

// The bad lines of a marker list. Its text, and the names that it's asked about, are `name_key`s.
pub type BadMarkers { names: Set<Text> = Set(), openings: List<Text> = [] }

pub fn BadMarkers.new() -> BadMarkers { BadMarkers {} }

// `column` is the line's first, which is empty if the line is shifted.
pub fn BadMarkers.add(edit self, line: Str, column: Str) {
  unshifted = columns.split(columns.unshifted(line))
  for name in [Text(column), without_stray_signs(unshifted.first() else "")] {
    if not name.is_empty() { @names.add(unicode.name_key(name)) }
  }

  @openings.push(unicode.name_key(columns.opening_words(line).join(" ")))
}

// Turns `N ?` into `N`.
fn without_stray_signs(column: Str) -> Text {
  words = unicode.words(column)
  last = words.find_last_where(word => not word.char_list().all(unicode.is_punctuation_or_symbol))
    else return ""
  words[..last + 1].join(" ")
}

// Whether one of them plainly has this name. No other line can then give that marker a position.
pub fn BadMarkers.has(self, name_key: Str) -> Bool { @names.has(name_key) }

// Whether one of them may have this name, even if figures or signs have run on after it.
pub fn BadMarkers.may_have(self, name_key: Str) -> Bool {
  @has(name_key)
    or @openings.any(
      opening => opening.strip_prefix(name_key) is some(rest) and may_follow_name(rest)
    )
}
