// A room as it's built in the workshop: a thing on each tile, the griffin, the bed and the supply.
import ./floor_plan { furnishing_mark, pottery_mark }
import ./geometry { Point }
import ./grid { Cell, Facing, Piece, Stance, columns, rows }
import ./room { Furnishing, Pottery, Room, Supply }

pub const most_of_a_food = 40

pub type Tile = floor | furnishing(Furnishing) | vase(Pottery)

pub const all_tiles: List<Tile> = [Tile.floor].list()
  + Furnishing.all.map(kind => Tile.furnishing(kind))
  + Pottery.all.map(kind => Tile.vase(kind))

const wall = Tile.furnishing(:wall)

pub type Layout {
  pub readonly tiles: List<Tile>,
  pub readonly griffin: Stance,
  pub readonly bed: Stance,
  pub readonly supply: Supply,
}
  claim @tiles.size == 24 * 15
  claim @supply.seed <= 40 and @supply.mice <= 40

  // The outer ring is wall.
  claim every i, laid in @tiles {
    if i % 24 is 0 | 23 or i / 24 is 0 | 14 { laid == :furnishing(:wall) }
  }

  // The griffin and the bed are inside it and apart, with bare floor under them.
  claim @griffin.piece == :griffin and @bed.piece == :bed
  claim @griffin.is_indoors() and @bed.is_indoors() and not @griffin.overlaps(@bed)
  claim every cell: Cell { not (@griffin.covers(cell) and @bed.covers(cell)) }
  claim every i, laid in @tiles {
    if @griffin.covers(Cell.numbered(i)) or @bed.covers(Cell.numbered(i)) { laid == :floor }
  }

// This gives none if the parts break any of the rules above.
pub fn Layout.of(tiles: [Tile], griffin: Stance, bed: Stance, supply: Supply) -> Layout? {
  claim if result is some(made) {
    made.tiles == tiles and (made.griffin, made.bed, made.supply) == (griffin, bed, supply)
  }

  if tiles.size != columns * rows or max(supply.seed, supply.mice) > most_of_a_food { return none }
  if griffin.piece != :griffin or bed.piece != :bed { return none }
  if not griffin.is_indoors() or not bed.is_indoors() or griffin.overlaps(bed) { return none }
  for index, laid in tiles {
    cell = Cell.numbered(index)
    if not cell.is_indoors() and laid != wall { return none }
    if (griffin.covers(cell) or bed.covers(cell)) and laid != :floor { return none }
  }

  Layout { tiles, griffin, bed, supply }
}

pub fn Layout.empty() -> Layout {
  Layout {
    tiles: List.filled_by(columns * rows, index => if Cell.numbered(index).is_indoors() {
      Tile.floor
    } else {
      wall
    }),
    griffin: Stance { piece: :griffin, corner: Cell { column: 3, row: 10 }, facing: :east },
    bed: Stance { piece: :bed, corner: Cell { column: 16, row: 3 }, facing: :east },
    supply: Supply { seed: 20, mice: 20 },
  }
}

// The tiles that a room was drawn on. This gives none if the workshop couldn't have built it.
pub fn Layout.copy_of(room: Room) -> Layout? {
  (eagle, lion) = (room.start.eagle, room.start.lion)
  griffin = Stance {
    piece: :griffin,
    corner: Cell.at(Point { x: min(eagle.x, lion.x), y: min(eagle.y, lion.y) }),
    facing: Facing.from(lion, eagle),
  }

  bed = Stance {
    piece: :bed,
    corner: Cell.at(Point { x: room.bed.area.left, y: room.bed.area.top }),
    facing: Facing.from(room.bed.area.center(), room.bed.pillow.center()),
  }

  tiles = List.filled_by(columns * rows, i => tile_in(room, Cell.numbered(i).area().center()))
  Layout.of(tiles, griffin, bed, room.supply)
}

fn tile_in(room: Room, middle: Point) -> Tile {
  if room.vases.first_where(it => it.at == middle) is some(vase) { return :vase(vase.kind) }
  fixture = room.fixtures.first_where(it => it.area.has(middle)) else return :floor
  :furnishing(fixture.kind)
}

pub fn Layout.stance_of(self, piece: Piece) -> Stance {
  if piece == :griffin { @griffin } else { @bed }
}

// Paint skips the outer wall, the griffin and the bed.
pub fn Layout.takes_paint_at(self, cell: Cell) -> Bool {
  cell.is_indoors() and not @griffin.covers(cell) and not @bed.covers(cell)
}

pub fn Layout.paint(edit self, cell: Cell, paint: Tile) {
  claim (@griffin, @bed, @supply) == old (@griffin, @bed, @supply)
  claim every i, before in old @tiles {
    @tiles[i] == if Cell.numbered(i) == cell and @takes_paint_at(cell) { paint } else { before }
  }

  if @takes_paint_at(cell) { @tiles[cell.number()] = paint }
}

pub fn Layout.has_space_for(self, stance: Stance) -> Bool {
  stance.is_indoors() and not stance.overlaps(if stance.piece == :bed { @griffin } else { @bed })
}

// Puts the griffin or the bed down and clears the tiles under it, unless there's no space there.
pub fn Layout.place(edit self, stance: Stance) {
  claim @supply == old @supply
  claim if not old @has_space_for(stance) { self == old self }
  claim if old @has_space_for(stance) {
    (@griffin, @bed)
      == if stance.piece == :bed { (old @griffin, stance) } else { (stance, old @bed) }
  }

  claim every i, before in old @tiles {
    if not stance.covers(Cell.numbered(i)) { @tiles[i] == before }
  }

  if not @has_space_for(stance) { return }
  @tiles = List.filled_by(@tiles.size, index => if stance.covers(Cell.numbered(index)) {
    Tile.floor
  } else {
    @tiles[index]
  })

  if stance.piece == :griffin { @griffin = stance } else { @bed = stance }
}

pub fn Layout.stock(edit self, supply: Supply) {
  require supply.seed <= most_of_a_food and supply.mice <= most_of_a_food
  claim self == Layout { ..old self, supply }

  @supply = supply
}

// It's read from a picture, as the ten are, so a copy of one gives the very same walks.
pub fn Layout.room(self) -> Room {
  marks = List.filled_by(@tiles.size, index => @mark_at(Cell.numbered(index)))
  picture = marks.chunks(columns).map(row => row.join("")).join("\n")
  floor_plan.read_room(picture, @supply) else panic("every layout is a room")
}

fn Layout.mark_at(self, cell: Cell) -> Str {
  if @griffin.covers(cell) { return ["E", ".", ".", "L"][@griffin.depth_of(cell)] }
  if @bed.covers(cell) {
    return if @bed.depth_of(cell) == 0 { "P" } else { "B" }
  }

  match @tiles[cell.number()] {
    :floor => "."
    :furnishing(kind) => furnishing_mark(kind)
    :vase(kind) => pottery_mark(kind)
  }
}
