// Cave surveyors call their markers stations. A crew that has the marker `STN 4` calls its next
// bolt `STN 5`, and shoots it before it's listed, so that shot begins just as a heading does.
import unicode
import ./columns
import ./headings { Heading, Keyword }

// Returns `STN` or `STATION` if a marker's name begins with that word, even if its line is bad.
// `cells` are that line's columns.
pub fn keyword_of_marker(line: Str, cells: [Text]) -> Keyword? {
  // A line such as `Station name,X,Y,Z` names no marker.
  if not columns.have_digits(cells) { return none }
  opening = try columns.opening_words(line).first()

  // The word ends at a colon in `STN:4`, and at the name's closing quote in `"STN",2,5,1`.
  word = opening.cut(':').0.trim_suffix("\"")
  keyword = try Keyword.from_name(word.lower_ascii())

  // `SETUP` is left for headings, so that there's always a way to write one.
  if keyword == :setup { none } else { keyword }
}

// Whether a line that's written as a heading is a shot to a station. It is if a marker's name
// begins with its keyword, and figures follow its name.
pub fn is_shot(heading: Heading, marker_keywords: Set<Keyword>) -> Bool {
  if not marker_keywords.has(heading.keyword) { return false }
  (horizontal, after_horizontal) = headings.cut_word(heading.note)
  (zenith, after_zenith) = headings.cut_word(after_horizontal)
  (distance, _) = headings.cut_word(after_zenith)

  // If the first angle is garbled, the two figures after it still show that it's a shot.
  columns.has_digit(horizontal) or (columns.has_digit(zenith) and columns.has_digit(distance))
}

// Given the columns of such a shot, returns them with the station's two words as the first. Returns
// none if there's nothing to change.
pub fn with_whole_name(cells: [Text]) -> List<Text>? {
  match unicode.words(try cells.first()) {
    // The words are in two columns, as in `STN,5,30,120,2.5`.
    [word] if is_only_keyword(word) => {
      second = try cells.get(1)
      if second.is_empty() { none } else { ["{word} {second}"] + cells[2..] }
    }

    // They may have any spaces between them, and the name has just one.
    [word, second] => ["{word} {second}"] + cells[1..]

    // An angle has run on after them, as in `STN 5 30,120,2.5`.
    [word, second, angle] if columns.to_number(angle) is not none =>
      ["{word} {second}", Text(angle)] + cells[1..]
    else => none
  }
}

// `STN:5` has no space, but is a whole name already.
fn is_only_keyword(column: Str) -> Bool {
  (_, after_keyword) = headings.cut_word(column)
  (name, _) = headings.cut_word(after_keyword)
  name.is_empty()
}
