import test_tabs { css }
import ./helpers { color, eagle_down, is_color, lion_fur, open_game }

with test_tabs

test "the first room is drawn, with its walls, its pool and its bed where the map has them" {
  tab = open_game()
  expect tab.texts(css("h2")) == ["The Long Gallery"]
  expect color(tab, 4600, 1000, canvas: "palace").r > 200
  expect color(tab, 4600, 3000, canvas: "palace").r < 120
  expect is_color(color(tab, 6400, 5200, canvas: "palace"), 0x45a9c9)
  expect is_color(color(tab, 7000, 1350, canvas: "palace"), 0xb63558)
}

test "the griffin starts with the eagle in front, and the vases stand in their places" {
  tab = open_game()
  expect is_color(color(tab, 2520, 4200), eagle_down)
  expect is_color(color(tab, 1350, 4240), lion_fur)
  expect color(tab, 4200, 2600).a == 255 and color(tab, 4200, 3000).a == 0
}
