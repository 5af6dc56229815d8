// What one press, drag and release does to a layout.
import ./floor_plan { tile }
import ./geometry { Point }
import ./grid { Cell, Facing, Piece, Stance, columns, rows }
import ./layout { Layout, Tile }
import ../vector { Vector }

// A drag is followed in steps of this many millimeters.
const interval = 20

pub type BuildTool = paint(Tile) | carry(Piece)

// A piece that's carried stood at `from` when the hand was on `pressed`.
type Building = painting(Tile) | carrying(from: Stance, pressed: Cell)

// `is_blocked` says that the other piece is in the way of the one that's carried.
pub type BuildStroke {
  before: Layout,
  doing: Building,
  last: Point,
  pub readonly draft: Layout,
  pub readonly is_blocked: Bool = false,
}

pub fn BuildStroke.begin(tool: BuildTool, before: Layout, at: Point) -> BuildStroke {
  doing: Building = match tool {
    :paint(paint) => :painting(paint)
    :carry(piece) => :carrying(in_hand(before.stance_of(piece), Cell.at(at)), Cell.at(at))
  }

  var stroke = BuildStroke { before, doing, last: at, draft: before }
  stroke.drag(at)
  stroke
}

// A piece is taken by the tile that's pressed. If that isn't one of its own, it comes to the hand.
pub fn in_hand(stance: Stance, pressed: Cell) -> Stance {
  if stance.covers(pressed) { return stance }
  corner = Cell {
    column: pressed.column - (stance.across() - 1) / 2,
    row: pressed.row - (stance.down() - 1) / 2,
  }

  Stance { ..stance, corner }
}

// The nearest that a piece can come to this place from inside the outer wall.
pub fn indoors(stance: Stance) -> Stance {
  corner = Cell {
    column: stance.corner.column.clamp(1, columns - 1 - stance.across()),
    row: stance.corner.row.clamp(1, rows - 1 - stance.down()),
  }

  Stance { ..stance, corner }
}

pub fn BuildStroke.drag(edit self, to: Point) {
  match @doing {
    :painting(paint) => {
      // A quick drag is reported as a few long jumps, so this fills in what lies between.
      (from, line) = (Vector.of(@last), Vector.of(to) - Vector.of(@last))
      for gone in 0..line.length().to_int_clamped() by interval {
        @draft.paint(Cell.at((from + line.with_length(F64(gone))).rounded()), paint)
      }

      @draft.paint(Cell.at(to), paint)
    }
    :carrying(from, pressed) => {
      corner = Cell {
        column: from.corner.column + Cell.at(to).column - pressed.column,
        row: from.corner.row + Cell.at(to).row - pressed.row,
      }

      stance = indoors(Stance { ..from, corner })
      @is_blocked = not @before.has_space_for(stance)
      if not @is_blocked { @draft = with_piece(@before, stance) }
    }
  }

  @last = to
}

fn with_piece(take changed: Layout, stance: Stance) -> Layout {
  changed.place(stance)
  changed
}

// Turns a piece about its middle, or as near to that as there's space for it.
pub fn faced(before: Layout, piece: Piece, facing: Facing) -> Layout {
  middle = before.stance_of(piece).area().center()
  stances = List.filled_by(columns * rows, i => Stance { piece, corner: Cell.numbered(i), facing })
  nearest = stances
    .filter(it => before.has_space_for(it))
    .min_by(it => it.area().center().squared_distance(middle))
  with_piece(before, nearest else panic("a room has space for both pieces"))
}
