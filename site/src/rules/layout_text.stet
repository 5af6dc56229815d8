// A layout as text that's safe in a link, such as "20.20.3x10xeast.16x3xeast.wwww…". That's the
// seed, the mice, the griffin, the bed, and a letter for each tile. Saved rooms hold it too.
import ./grid { Cell, Facing, Piece, Stance }
import ./layout { Layout, Tile, all_tiles }
import ./room { Supply }

table letter(laid: Tile) -> Str {
  :floor                => "o"
  :furnishing(:wall)    => "w"
  :furnishing(:table)   => "t"
  :furnishing(:pool)    => "p"
  :furnishing(:curtain) => "c"
  :furnishing(:carpet)  => "r"
  :vase(:jug)           => "j"
  :vase(:delft)         => "v"
  :vase(:urn)           => "u"
  :vase(:ming)          => "m"
}

pub fn write(built: Layout) -> Text {
  pieces = "{write_stance(built.griffin)}.{write_stance(built.bed)}"
  tiles = built.tiles.map(letter).join("")
  "{built.supply.seed}.{built.supply.mice}.{pieces}.{tiles}"
}

fn write_stance(stance: Stance) -> Text {
  "{stance.corner.column}x{stance.corner.row}x{stance.facing.name}"
}

// This gives none if any part of the text is damaged, or the room breaks the workshop's rules.
pub fn read(text: Str) -> Layout? {
  [seed, mice, griffin, bed, letters] = text.split('.').list() else return none
  var tiles = List<Tile>()
  for each in letters.bytes {
    tiles.push(try all_tiles.first_where(it => letter(it).has(each)))
  }

  supply = Supply { seed: try read_number(seed), mice: try read_number(mice) }
  Layout.of(tiles, try read_stance(:griffin, griffin), try read_stance(:bed, bed), supply)
}

fn read_stance(piece: Piece, text: Str) -> Stance? {
  [column, row, facing] = text.split('x').list() else return none
  corner = Cell { column: try read_number(column), row: try read_number(row) }
  Stance { piece, corner, facing: try Facing.from_name(facing) }
}

fn read_number(text: Str) -> Size? { Size.of(try text.parse_digits(10)) }
