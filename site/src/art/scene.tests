import test_tabs { BrowserTab }
import ../helpers {
  build, build_copy, color, draw, is_color, lay, mouse_pink, open_game, run_to_end, seed_yellow,
}
import ../rules/helpers as rules { far }

with test_tabs

fn is_in_bubble(tab: BrowserTab, x: Int, y: Int) -> Bool {
  found = color(tab, x, y)
  found.a > 200 and min(found.r, min(found.g, found.b)) > 250
}

test "only a half that sees no dinner dreams of it, and each has its own line of sight" {
  tab = open_game()
  expect is_in_bubble(tab, 1230, 3660) and is_in_bubble(tab, 2430, 3660)
  draw(tab, "Toy mice", [(1000, 2400)])
  expect not is_in_bubble(tab, 1230, 3660) and is_in_bubble(tab, 2430, 3660)
  ring = color(tab, 810, 2400)
  expect ring.a > 100 and ring.b > 190 and ring.g < 170
}

test "a bait is on the floor until the step on which it's eaten" {
  tab = open_game()
  draw(tab, "Toy mice", [(1400, 2400)])
  tab.click("Release the griffin")
  tab.type("Replay", "20")
  expect is_color(color(tab, 1370, 2410), mouse_pink)
  tab.press_in("Replay", "end")
  expect not is_color(color(tab, 1370, 2410), mouse_pink)
}

test "a broken vase is gone from its place, and the others still stand" {
  tab = open_game()
  draw(tab, "Birdseed", [(4200, 2700)])
  lay(tab, [far])
  draw(tab, "Birdseed", [(5200, 3100)])
  expect is_color(color(tab, 5200, 3100), seed_yellow) and color(tab, 4200, 2600).a == 255
  run_to_end(tab)
  expect color(tab, 4200, 2600).a < 255 and color(tab, 5000, 2600).a == 255
}

test "a cloud gathers over a griffin that sulks" {
  tab = open_game()
  expect color(tab, 2500, 3630).r > 200
  run_to_end(tab)
  expect is_color(color(tab, 2500, 3630), 0x7b8296)
}

test "a curtain is drawn across its doorway" {
  tab = open_game()
  tab.click("The Little Theater")
  cloth = color(tab, 6250, 1400)
  expect cloth.a == 255 and cloth.r > cloth.g and color(tab, 6600, 1400).a == 0
}

test "water that's painted round a bend is one pool, with a rim only at its edge" {
  tab = build_copy()
  build(tab, "Water", [(13, 5), (15, 5), (15, 7)])
  expect is_color(color(tab, 6200, 2400, canvas: "palace"), 0x45a9c9)
  expect is_color(color(tab, 5800, 2370, canvas: "palace"), 0xdfe3dd)
}
