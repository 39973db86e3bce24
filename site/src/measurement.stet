// What a shot measured, as it was logged. A bolt's line says by this which shot placed it. Unlike a
// line's number or a setup's name, it outlasts edits to the rest of the log, and a new angle unit.
import ./columns

const note_start = "from-shot:"
const punctuation = ascii_set(",;.)")

pub data Measurement { horizontal: F64, zenith: F64, distance: F64, rod: F64 }

// It's one word, so that it's one column whatever separates them.
pub fn Measurement.to_note(self) -> Text {
  "{note_start}{@horizontal}/{@zenith}/{@distance}/{@rod}"
}

// Finds it anywhere in a marker's note.
pub fn from_note(note: Str) -> Measurement? {
  rest = try note.cut_text(note_start).1
  written = rest.cut(' ').0.trim_end_chars(punctuation).split('/').list().map(columns.to_number)
  [some(horizontal), some(zenith), some(distance), some(rod)] = written else return none
  Measurement { horizontal, zenith, distance, rod }
}
