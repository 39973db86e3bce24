// The excavation grid, and which square and layer a position belongs to.
import ./space { Coordinate, Meters, Position }

// The width of a square or the thickness of a layer.
pub type Step = Meters where 0.001 <= it <= 100

// How many columns, rows or layers there are. More couldn't be told apart in a drawing.
pub type Count = Int where 1 <= it <= 200

// Columns run east from `west`, rows run north from `south`, and layers run down from `datum`.
pub data Grid {
  west: Coordinate = 0,
  south: Coordinate = 0,
  datum: Coordinate = 0,
  square_size: Step = 1,
  layer_thickness: Step = 0.1,
  columns: Count = 5,
  rows: Count = 4,
  layers: Count = 10,
}

// One layer of one square. Each part counts from 0.
pub data Cell { column: Size, row: Size, layer: Size }

// A cell owns its west side, its south side and its top, and not the three faces opposite them.
pub spec fn Grid.holds(self, cell: Cell, at: Position) -> Bool {
  west = @west + @square_size * cell.column
  south = @south + @square_size * cell.row
  top = @datum - @layer_thickness * cell.layer
  cell.column < @columns
    and cell.row < @rows
    and cell.layer < @layers
    and west <= at.east < west + @square_size
    and south <= at.north < south + @square_size
    and top - @layer_thickness < at.height <= top
}

// Returns none for a position that's outside the grid.
pub fn Grid.locate(self, at: Position) -> Cell? {
  // The cell that's returned holds the position, and no other does.
  claim every cell: Cell { (result == cell) == @holds(cell, at) }

  Cell {
    column: try band(at.east - @west, @square_size, @columns),
    row: try band(at.north - @south, @square_size, @rows),
    layer: try band(@depth_of(at), @layer_thickness, @layers),
  }
}

// No position falls through a gap between cells.
pub proof fn leaves_no_gaps(grid: Grid, at: Position) {
  claim (grid.locate(at) is not none)
    == (grid.west <= at.east < grid.west + grid.square_size * grid.columns
      and grid.south <= at.north < grid.south + grid.square_size * grid.rows
      and grid.datum - grid.layer_thickness * grid.layers < at.height <= grid.datum)
}

fn band(offset: Meters, step: Step, count: Count) -> Size? {
  claim every index: Size {
    (result == index) == (index < count and step * index <= offset < step * index + step)
  }

  if offset < 0 or offset >= step * count { return none }
  offset.units / step.units
}

pub fn Grid.depth_of(self, at: Position) -> Meters { @datum - at.height }

pub fn Grid.east(self) -> Meters { @west + @square_size * @columns }

pub fn Grid.north(self) -> Meters { @south + @square_size * @rows }

pub fn Grid.floor(self) -> Meters { @datum - @layer_thickness * @layers }

// Returns how far a position is from the nearest face of its cell.
pub fn Grid.clearance(self, at: Position) -> Meters {
  in_plan = min(to_edge(at.east - @west, @square_size), to_edge(at.north - @south, @square_size))
  min(in_plan, to_edge(@depth_of(at), @layer_thickness))
}

fn to_edge(offset: Meters, step: Step) -> Meters {
  within = offset.units.floor_mod(step.units)
  Meters.units(min(within, step.units - within))
}

// Columns are lettered as in a spreadsheet, so AA follows Z.
pub fn column_name(column: Size) -> Text {
  claim every letter in result.bytes { 'A' <= letter <= 'Z' }
  claim column_number(result.bytes) == column + 1

  letter = Char(u8('A') + u8(column % 26))
  if column < 26 { "{letter}" } else { "{column_name(column / 26 - 1)}{letter}" }
}

// Reads a column's letters back, with A as 1.
pub spec fn column_number(letters: [u8]) -> Int {
  last = letters.last() else return 0
  column_number(letters[..letters.size - 1]) * 26 + Int(last) - Int(u8('A')) + 1
}

pub fn Cell.square_name(self) -> Text {
  // Its letters give the column, and its digits give the row.
  claim column_number(result.bytes.filter(byte => byte >= 'A')) == @column + 1
  claim result.bytes.filter(byte => byte <= '9') == signed_decimal(@row + 1)

  "{column_name(@column)}{@row + 1}"
}

// Two squares never share a name, and a square has the same name in every layer.
pub proof fn each_square_has_its_own_name(a: Cell, b: Cell) {
  claim (a.square_name() == b.square_name()) == (a.column == b.column and a.row == b.row)
}

pub fn Cell.layer_number(self) -> Int { @layer + 1 }

// Returns the smallest grid on the same lines that has all the positions, unless it'd be too large.
pub fn Grid.moved_around(self, positions: [Position]) -> Grid? {
  (first_column, columns) = try span(positions.map(at => at.east - @west), @square_size)
  (first_row, rows) = try span(positions.map(at => at.north - @south), @square_size)
  (first_layer, layers) = try span(positions.map(at => @depth_of(at)), @layer_thickness)
  Grid {
    ..self,
    west: try Coordinate.of(@west + @square_size * first_column),
    south: try Coordinate.of(@south + @square_size * first_row),
    datum: try Coordinate.of(@datum - @layer_thickness * first_layer),
    columns,
    rows,
    layers,
  }
}

// Returns the first band that has one of the offsets, and how many it takes to reach the last.
fn span(offsets: [Meters], step: Step) -> (Int, Count)? {
  bands = offsets.map(offset => offset.units.floor_div(step.units))
  first = try bands.min()
  (first, try Count.of((try bands.max()) - first + 1))
}
