import test_tabs { BrowserTab, css, role, wait }
import ./helpers {
  color, draw, eagle_down, is_color, is_wall, lay, open_copy, open_game, point, seed_yellow,
  supplies, title,
}
import ./rules/helpers as rules { far }

with test_tabs

test "a trail can be laid with the keyboard alone" {
  tab = open_game()
  tab.focus(css("canvas.action"))
  for _ in 0..5 { tab.press("up") }
  tab.press("space")
  expect is_color(color(tab, 2600, 3200), seed_yellow)

  tab.press("2")
  tab.key_down("space")
  for _ in 0..6 { tab.press("right") }
  tab.key_up("space")
  expect supplies(tab) == ["19", "17"]
  tab.press("ctrl+z")
  expect supplies(tab) == ["19", "20"]
}

test "a key in the middle of a drag calls the stroke off, and leaves the earlier ones" {
  tab = open_game()
  draw(tab, "Birdseed", [(1000, 2400)])
  point(tab, 6000, 3200)
  tab.pointer_down()
  point(tab, 7500, 3200)
  for key in each(["escape", "escape"], ["ctrl+z", "1"], ["r", "r"]) { tab.press(key) }
  point(tab, 8500, 3200)
  tab.pointer_up()
  expect supplies(tab) == ["19", "20"]
}

test "keys release the griffin, pause it and go back to the trails" {
  tab = open_game()
  lay(tab, [far])
  tab.press("r")
  wait(500ms)
  tab.press("p")
  expect tab.is_visible("Play")
  tab.press("ctrl+z")
  expect supplies(tab) == ["20", "20"]
}

fn hold_key(tab: BrowserTab, key: Str, repeats: Int) {
  tab.key_down(key)
  for _ in 0..repeats { tab.key_repeat(key) }
  tab.key_up(key)
}

test "a held R opens the replay once, and a held P pauses it once" {
  tab = open_game()
  lay(tab, [far])
  hold_key(tab, "r", repeats: 3)
  expect tab.is_visible("Pause")
  hold_key(tab, "p", repeats: 3)
  expect tab.is_visible("Play")
}

test "no shortcut does anything more while it's held, but for Undo and Redo" {
  set_time_limit(120s)
  tab = open_game()
  lay(tab, [far])
  for command in commands.filter(it => it.id is not :undo | :redo) {
    for is_watching in [false, true] {
      tab.key_down(command.keys)
      if tab.is_visible("Back to the trails") != is_watching { tab.click(css(".controls .go")) }
      if tab.is_visible("Pause") { tab.click("Pause") }
      before = tab.screen()
      tab.key_repeat(command.keys)
      expect tab.screen() == before
      tab.key_up(command.keys)
    }
  }
}

test "held Undo, Redo and arrows go on acting" {
  tab = open_game()
  for i in 0..4 { draw(tab, "Birdseed", [(5000 + 400 * i, 3200)]) }
  tab.key_down("ctrl")
  hold_key(tab, "z", repeats: 2)
  expect supplies(tab) == ["19", "20"]
  tab.key_down("shift")
  hold_key(tab, "z", repeats: 1)
  expect supplies(tab) == ["17", "20"]
  for key in ["shift", "ctrl"] { tab.key_up(key) }

  point(tab, 2600, 4200)
  tab.focus(css("canvas.action"))
  hold_key(tab, "up", repeats: 4)
  tab.press("space")
  expect is_color(color(tab, 2600, 3200), seed_yellow)
}

test "the handbook gives the prices, and keeps keys from the game while it's open" {
  tab = open_game()
  tab.click("How to play")
  expect tab.has_text(
    role(:dialog),
    "Kitchen jug 15, Delft vase 120, Greek urn 450, Ming vase 2,000",
  )
  tab.press("r")
  tab.press("escape")
  expect tab.count(role(:dialog)) == 0 and tab.is_visible("Release the griffin")
}

test "a room can be built with the keyboard alone" {
  tab = open_copy()
  tab.focus(css("canvas.action"))
  for key in ["w", "2", "up", "up"] { tab.press(key) }
  tab.key_down("space")
  for _ in 0..2 { tab.press("right") }
  tab.key_up("space")
  expect [5, 6, 7, 8, 9].map(column => is_wall(tab, column, 8)) == [false, true, true, true, false]

  // The griffin lands on column 8, from row 7 to row 10.
  for key in ["g", "shift+down", "space"] { tab.press(key) }
  expect is_color(color(tab, 3400, 4120), eagle_down) and not is_wall(tab, 8, 8)
  for key in ["ctrl+z", "w", "2"] { tab.press(key) }
  expect is_wall(tab, 8, 8) and tab.attribute("Toy mice", "aria-pressed") == "true"
}

test "the keys that are typed in a room's name are no shortcuts" {
  tab = open_copy()
  tab.click("Build")
  tab.type("Name", "a")
  for key in ["w", "r", "1"] { tab.press(key) }
  expect title(tab) == "awr1" and tab.attribute("Wall", "aria-pressed") == "true"
}

test "the handbook explains the workshop, and lists its keys" {
  tab = open_game()
  tab.click("How to play")
  for words in ["Make a room", "record", "Share this room", "Keep this room", "Build, or play"] {
    expect tab.has_text(role(:dialog), words)
  }
}
