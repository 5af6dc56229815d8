import random
import ./helpers { at, cell, cluttered, gallery_copy, stance }

const wall = Tile.furnishing(:wall)

// The layout after a whole stroke through the middles of these tiles.
fn dragged(before: Layout, tool: BuildTool, cells: [(Int, Int)]) -> Layout {
  points = cells.map(((column, row)) => at(400 * column + 200, 400 * row + 200))
  var stroke = BuildStroke.begin(tool, before, points[0])
  for point in points { stroke.drag(point) }
  stroke.draft
}

fn changes(before: Layout, after: Layout) -> List<(Int, Int)> {
  List
    .filled_by(360, i => (i % 24, i / 24))
    .filter(((column, row)) => before.tiles[24 * row + column] != after.tiles[24 * row + column])
}

test "a quick drag paints every tile on its way, but skips the griffin, the bed and the outer wall" {
  before = Layout.empty()
  expect changes(before, dragged(before, :paint(:vase(:urn)), [(0, 10), (8, 10)]))
    == [(1, 10), (2, 10), (7, 10), (8, 10)]
  expect changes(before, dragged(before, :paint(wall), [(17, 6), (17, -1)]))
    == [(17, 1), (17, 2), (17, 5), (17, 6)]
}

test "a piece clears the tiles that it lands on, and none that it's carried over" {
  before = gallery_copy()
  after = dragged(before, :carry(:griffin), [(6, 10), (11, 10), (13, 6), (4, 12)])
  expect after.griffin == stance(:griffin, 1, 12, :east) and changes(before, after) == [(2, 12)]
}

test "a click on a piece changes nothing, and a click elsewhere brings it there" {
  before = gallery_copy()
  expect dragged(before, :carry(:bed), [(each(16..=20), each(3, 4))]) == before
  expect dragged(before, :carry(:bed), [(6, 7)]).bed == stance(:bed, 4, 7, :east)
}

test "a piece stops at the outer wall, and waits where it last had space if the other is in its way" {
  before = gallery_copy()
  expect dragged(before, :carry(:bed), [(23, 0)]).bed == stance(:bed, 18, 1, :east)
  expect dragged(before, :carry(:griffin), [(3, 10), (16, 5), (16, 4)]).griffin
    == stance(:griffin, 16, 5, :east)
}

test "a piece can be faced any way from anywhere, and turns right round on its own tiles" (
  chance: u32,
) {
  var rng = random.new(chance)
  before = cluttered(edit rng)
  for piece in Piece.all {
    for facing in Facing.all {
      (was, now) = (before.stance_of(piece), faced(before, piece, facing).stance_of(piece))
      expect now.facing == facing and now.area().center().is_within(4 * tile, was.area().center())
      if now.across() == was.across() { expect now.corner == was.corner }
    }
  }
}
