import test_tabs { BrowserTab, css, role, wait }
import ./helpers { color, draw, is_color, open_game, point, seed_yellow, supplies }

with test_tabs

test "a trail can be laid with the keyboard alone" {
  tab = open_game()
  tab.focus(css("canvas.action"))
  for _ in 0..5 { tab.press("up") }
  tab.press("space")
  expect is_color(color(tab, 2600, 3200), seed_yellow)

  tab.press("2")
  tab.key_down("space")
  for _ in 0..6 { tab.press("right") }
  tab.key_up("space")
  expect supplies(tab) == ["19", "17"]
  tab.press("ctrl+z")
  expect supplies(tab) == ["19", "20"]
}

test "a key in the middle of a drag calls the stroke off, and leaves the earlier ones" {
  tab = open_game()
  draw(tab, "Birdseed", [(1000, 2400)])
  point(tab, 6000, 3200)
  tab.pointer_down()
  point(tab, 7500, 3200)
  for key in each(["escape", "escape"], ["ctrl+z", "1"], ["r", "r"]) { tab.press(key) }
  point(tab, 8500, 3200)
  tab.pointer_up()
  expect supplies(tab) == ["19", "20"]
}

test "keys release the griffin, pause it and go back to the trails" {
  tab = open_game()
  draw(tab, "Birdseed", [(9000, 1300)])
  tab.press("r")
  wait(500ms)
  tab.press("p")
  expect tab.is_visible("Play")
  tab.press("ctrl+z")
  expect supplies(tab) == ["20", "20"]
}

fn hold(tab: BrowserTab, key: Str, repeats: Int) {
  tab.key_down(key)
  for _ in 0..repeats { tab.key_repeat(key) }
  tab.key_up(key)
}

test "a held R opens the replay once, and a held P pauses it once" {
  tab = open_game()
  draw(tab, "Birdseed", [(9000, 1300)])
  hold(tab, "r", repeats: 3)
  expect tab.is_visible("Pause")
  hold(tab, "p", repeats: 3)
  expect tab.is_visible("Play")
}

test "the handbook gives the prices, and keeps keys from the game while it's open" {
  tab = open_game()
  tab.click("How to play")
  expect tab.has_text(
    role(:dialog),
    "Kitchen jug 15, Delft vase 120, Greek urn 450, Ming vase 2,000",
  )
  tab.press("r")
  tab.press("escape")
  expect tab.count(role(:dialog)) == 0 and tab.is_visible("Release the griffin")
}
