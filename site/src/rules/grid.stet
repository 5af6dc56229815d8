// The tiles that a room is built on, and how the griffin and the bed stand on them.
import ./floor_plan { tile }
import ./geometry { Point, Rect }

pub const columns = 24
pub const rows = 15

pub data Cell { column: Int, row: Int }

pub fn Cell.at(point: Point) -> Cell {
  Cell { column: point.x.floor_div(tile), row: point.y.floor_div(tile) }
}

// Cells are counted along each row, from the top left.
pub fn Cell.numbered(index: Size) -> Cell { Cell { column: index % columns, row: index / columns } }

pub fn Cell.number(self) -> Int { @row * columns + @column }

pub fn Cell.area(self) -> Rect {
  (left, top) = (@column * tile, @row * tile)
  Rect { left, top, right: left + tile, bottom: top + tile }
}

// Whether it's inside the outer wall.
pub fn Cell.is_indoors(self) -> Bool { 1 <= @column < columns - 1 and 1 <= @row < rows - 1 }

// North is the top of a board that hasn't been turned.
pub type Facing = north | east | south | west

pub fn Facing.from(tail: Point, head: Point) -> Facing {
  if head.x == tail.x {
    if head.y < tail.y { :north } else { :south }
  } else {
    if head.x < tail.x { :west } else { :east }
  }
}

pub table Piece | length: Size | width: Size {
  griffin       | 4            | 1
  bed           | 5            | 2
}

// `corner` is the piece's top left cell, and it's the eagle or the pillow that faces.
pub data Stance { piece: Piece, corner: Cell, facing: Facing }

pub fn Stance.across(self) -> Size {
  if @facing is :east | :west { @piece.length } else { @piece.width }
}

pub fn Stance.down(self) -> Size {
  if @facing is :east | :west { @piece.width } else { @piece.length }
}

pub fn Stance.last_cell(self) -> Cell {
  Cell { column: @corner.column + @across() - 1, row: @corner.row + @down() - 1 }
}

pub fn Stance.covers(self, cell: Cell) -> Bool {
  @corner.column <= cell.column <= @last_cell().column
    and @corner.row <= cell.row <= @last_cell().row
}

pub fn Stance.is_indoors(self) -> Bool { @corner.is_indoors() and @last_cell().is_indoors() }

pub fn Stance.overlaps(self, other: Stance) -> Bool {
  max(@corner.column, other.corner.column) <= min(@last_cell().column, other.last_cell().column)
    and max(@corner.row, other.corner.row) <= min(@last_cell().row, other.last_cell().row)
}

pub fn Stance.area(self) -> Rect {
  first = @corner.area()
  Rect { ..first, right: first.left + @across() * tile, bottom: first.top + @down() * tile }
}

// How many tiles a cell that it covers is behind the eagle or the pillow.
pub fn Stance.depth_of(self, cell: Cell) -> Int {
  match @facing {
    :north => cell.row - @corner.row
    :east => @last_cell().column - cell.column
    :south => @last_cell().row - cell.row
    :west => cell.column - @corner.column
  }
}
