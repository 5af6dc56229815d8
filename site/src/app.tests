import test_tabs { css, open_tab }

with test_tabs

test "the first room is drawn, with its walls, its pool and its bed where the map has them" {
  tab = open_tab("/")
  expect tab.texts(css("h2")) == ["The Long Gallery"]

  palace = css("canvas.palace")
  scale = tab.bounding_box(palace).width / 9600.0
  wall = tab.color_at(palace, 4600.0 * scale, 1000.0 * scale)
  door = tab.color_at(palace, 4600.0 * scale, 3000.0 * scale)
  pool = tab.color_at(palace, 6400.0 * scale, 5200.0 * scale)
  bed = tab.color_at(palace, 7000.0 * scale, 1350.0 * scale)
  expect wall.r > 200 and door.r < 120
  expect (pool.r, pool.g, pool.b) == (0x45, 0xa9, 0xc9)
  expect (bed.r, bed.g, bed.b) == (0xb6, 0x35, 0x58)
}
