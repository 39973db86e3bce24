// Recognizes a row of column titles, and which coordinate it puts first.
import unicode
import ./columns

const titles_for_names: List<Text> = ["point", "point id", "pt", "id", "name", "marker", "target"]

// What people write for a coordinate that isn't known yet.
const placeholders = ascii_set("?-")

// Which coordinate follows a marker's name.
pub type Order = east_first | north_first

// Returns the order that a line of the marker list sets, or none if it isn't a row of titles.
// `cells` are its columns.
pub fn order_set_by(line: Str, cells: [Text]) -> Order? {
  if not is_laid_out_as_marker(line) and order_of_axes(line) is some(order) { return order }
  if is_usual_row(cells) { :east_first } else { none }
}

// It begins with a usual title for the names, and has no figures. The log has no other kind.
pub fn is_usual_row(cells: [Text]) -> Bool {
  first = cells.first() else return false
  titles_for_names.has(first.lower_ascii()) and not columns.have_digits(cells)
}

// It has a coordinate, or a gap for all three. So its note mustn't be searched for titles.
fn is_laid_out_as_marker(line: Str) -> Bool {
  cells = columns.split(columns.unshifted(line))
  have_number(cells[..min(cells.size, 4)])
    or (cells.size > 4 and cells[1..4].all(cell => cell.trim_chars(placeholders).is_empty()))
}

// Returns none unless the line can be split into titles that name both axes.
fn order_of_axes(line: Str) -> Order? {
  // The names' column can have any title, as in P,N,E,Z. It may even begin like an axis, as "North
  // wall bolt" does, so the two columns after it come first.
  rows =
    ways_to_split(line).filter(row => not columns.have_digits(row[..1]) and not have_number(row))
  beside_name = rows.filter(row => row.size >= 3).filter_map(row => first_axis(row[1..3]))
  (beside_name + rows.filter_map(first_axis)).first()
}

// A title can be any length and have punctuation, so the first separator may not be the one that
// counts.
fn ways_to_split(line: Str) -> List<List<Text>> {
  var ways =
    [columns.split_at(line, '\t'), columns.split_at(line, ';'), columns.split_at(line, ',')].list()
  spaced = unicode.words(line).join(" ")
  if columns.separator_of(line) is none or spaced.contains(`" "`) {
    ways.push(columns.split_at(spaced, ' '))
  }

  ways
}

// Returns none unless the titles name both axes.
fn first_axis(titles: [Text]) -> Order? {
  (north, east) = (try find_title(titles, "north"), try find_title(titles, "east"))
  if north < east { :north_first } else { :east_first }
}

// Finds the first title that's the axis's initial, with or without a unit, or begins with its name.
fn find_title(cells: [Text], axis: Str) -> Size? {
  cells.find_where(cell => {
    title = cell.lower_ascii()
    without_unit(title) == axis[..1] or title.starts_with(axis)
  })
}

fn without_unit(title: Str) -> Str {
  if title.ends_with(")") { return unicode.trim(title.cut('(').0) }
  if title.ends_with("]") { unicode.trim(title.cut('[').0) } else { title }
}

fn have_number(cells: [Text]) -> Bool { cells.any(cell => columns.to_number(cell) is not none) }
