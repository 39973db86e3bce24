// The side view's geometry, and the slices of the grid that it can show.
import ./frame { Frame, Scale }
import ./grid { Grid, column_name }
import ./space { Meters, Position }

const height = 200.0
pub const left = 62.0
pub const top = 10.0
pub const bottom = 178.0

pub fn right(width: F64) -> F64 { width - 66.0 }

// From both of these, the coordinate that runs across grows to the right.
pub table Facing | label: Str      | slice_noun: Str {
  north          | "Looking north" | "row"
  west           | "Looking west"  | "column"
}

pub fn Facing.across(self, at: Position) -> Meters {
  if self == :north { at.east } else { at.north }
}

// The columns or the rows that are seen side by side.
pub fn Facing.bands(self, grid: Grid) -> List<Text> {
  if self == :north { column_names(grid) } else { row_names(grid) }
}

// Those that are one behind another.
pub fn Facing.slices(self, grid: Grid) -> List<Text> {
  if self == :north { row_names(grid) } else { column_names(grid) }
}

pub fn Facing.slice_of(self, at: Position, grid: Grid) -> Text? {
  cell = try grid.locate(at)
  if self == :north { "{cell.row + 1}" } else { column_name(cell.column) }
}

fn column_names(grid: Grid) -> List<Text> {
  List.filled_by(grid.columns, column => column_name(column))
}

fn row_names(grid: Grid) -> List<Text> { List.filled_by(grid.rows, row => "{row + 1}") }

// The grid fills the drawing both ways, since layers would be slivers at their true scale.
pub fn Facing.frame(self, grid: Grid, width: F64) -> Frame {
  (start, end) = if self == :north { (grid.west, grid.east()) } else { (grid.south, grid.north()) }
  Frame {
    width,
    height,
    x: Scale {
      origin: F64(start),
      start: left,
      per_meter: (right(width) - left) / F64(end - start),
    },
    y: Scale {
      origin: F64(grid.datum),
      start: top,
      per_meter: (top - bottom) / F64(grid.datum - grid.floor()),
    },
  }
}
