import test_tabs { BrowserTab, css }
import ./helpers {
  build, build_copy, color, draw, eagle_down, is_color, is_wall, lay, limit, lion_fur, listed,
  make_room, no_limit, offers, one_bait, open_copy, open_game, open_listed, point, run_to_end,
  stars, supplies, title, win_with_far_seed,
}
import ./rules/helpers as rules { far, near }

with test_tabs

fn sits_without_moving(tab: BrowserTab) -> Bool {
  run_to_end(tab)
  tab.is_visible("It sat down, bored") and tab.texts(css(".time")) == ["0.0 s"]
}

test "one button goes between building and playing, and the ten have none" {
  tab = build_copy()
  expect not tab.is_visible("Release the griffin") and not tab.is_visible("Birdseed")
  tab.click("Play this room")
  expect tab.is_focused("Build") and not tab.is_visible("Wall")
  run_to_end(tab)
  tab.click("Build")
  expect tab.is_visible("Wall") and not tab.is_visible("Replay")
  tab.click("The Long Gallery")
  expect not tab.is_visible("Build") and tab.is_visible("Birdseed")
  tab.click("My rooms")
  tab.click("Rename or change Copy of The Long Gallery")
  expect tab.is_visible("Wall")
}

test "a wall over the doorway takes a seed, the record and the stars, and one Undo brings them back" {
  set_time_limit(120s)
  tab = open_copy()
  win_with_far_seed(tab)
  tab.click("Back to the trails")
  lay(tab, [near])
  tab.click("Build")
  tab.type("Name", "Shut")
  expect stars(tab) == 3 and limit(tab) == one_bait
  build(tab, "Wall", [(11, 7), (11, 8)])
  tab.click("Play this room")
  expect is_wall(tab, 11, 7) and is_wall(tab, 11, 8)
  expect supplies(tab) == ["19", "20"] and stars(tab) == 0 and limit(tab) == no_limit
  expect offers(tab).is_empty()

  tab.click("Undo")
  expect not is_wall(tab, 11, 7) and not is_wall(tab, 11, 8)
  expect supplies(tab) == ["18", "20"] and stars(tab) == 3 and limit(tab) == one_bait
  expect listed(tab) == ["Shut: 3"]
  tab.click("Redo")
  expect sits_without_moving(tab) and listed(tab) == ["Shut: 0"]
}

test "a walk that breaks a painted vase earns one star, and sets no record" {
  tab = build_copy()
  build(tab, "Ming vase", [(14, 6)])
  tab.click("Play this room")
  win_with_far_seed(tab)
  expect tab.is_visible("Fast asleep") and tab.texts(css(".total dd")) == ["2,000 crowns"]
  expect stars(tab) == 1
    and tab.is_visible("This room has no record yet.")
    and offers(tab).is_empty()
}

test "the griffin goes through a narrow door, until a curtain hangs across it" {
  tab = build_copy()
  build(tab, "Griffin", [(3, 10), (3, 8)])
  build(tab, "Wall", [(11, 7)])
  tab.click("Play this room")
  draw(tab, "Birdseed", [(6000, 3200)])
  run_to_end(tab)
  expect is_color(color(tab, 4780, 3420), lion_fur)

  tab.click("Build")
  build(tab, "Curtain", [(11, 8)])
  tab.click("Play this room")
  expect color(tab, 4600, 3240).a == 255 and color(tab, 4600, 3560).a == 255
  expect color(tab, 4420, 3460).a == 0 and sits_without_moving(tab)
}

test "the bed and the griffin can be faced south and moved, and paint skips them" {
  set_time_limit(120s)
  tab = build_copy()
  build(tab, "Bed", [(18, 8)])
  tab.click("Face south")
  build(tab, "Bed", [(21, 9)])
  build(tab, "Griffin", [(14, 7)])
  tab.click("Face south")
  build(tab, "Griffin", [(21, 2)])
  expect is_color(color(tab, 8600, 1720), eagle_down)

  // If these were steps, Undo would take back one of them and not the griffin's move.
  for (tool, column, row) in [("Wall", 21, 3), ("Wall", 22, 9), ("Floor", 0, 5)] {
    build(tab, tool, [(column, row)])
  }

  expect not is_wall(tab, 21, 3) and not is_wall(tab, 22, 9) and is_wall(tab, 0, 5)
  tab.click("Undo")
  expect color(tab, 8600, 1720).a == 0 and color(tab, 8600, 1000).a == 255
  tab.click("Redo")

  tab.click("Play this room")
  draw(tab, "Birdseed", [(8600, 4600)])
  run_to_end(tab)
  expect stars(tab) == 3 and color(tab, 8600, 1000).a < 255
  expect is_color(color(tab, 8620, 3300), 0x3d4fa3) and is_color(color(tab, 8780, 4400), eagle_down)
}

test "a stroke that's called off changes nothing, and the page says why a piece can't go somewhere" {
  tab = build_copy()
  point(tab, 4600, 3000)
  tab.pointer_down()
  expect is_wall(tab, 11, 7)
  tab.press("escape")
  tab.pointer_up()
  build(tab, "Griffin", [(18, 3)])
  expect tab.is_visible("The griffin and its bed can't overlap.")
  expect not is_wall(tab, 11, 7) and tab.is_disabled("Undo")
}

test "painting in one tab loses no room that another has made" {
  set_time_limit(120s)
  one = build_copy()
  other = open_game()
  make_room(other, "An empty room")
  build(one, "Wall", [(8, 8)])
  for tab in [one, other] {
    tab.reload()
    expect listed(tab) == ["Copy of The Long Gallery: 0", "New room: 0"]
    expect is_wall(tab, 8, 8)
  }
}

test "when another tab changes the room, a replay of the old one ends and sets no record" {
  set_time_limit(120s)
  one = open_copy()
  other = open_game()
  lay(one, [far])
  one.click("Release the griffin")
  other.click("Build")
  build(other, "Wall", [(11, 7), (11, 8)])
  expect is_wall(one, 11, 7) and limit(one) == no_limit and one.is_disabled("Undo")
  expect sits_without_moving(one)
}

test "a lower supply takes off the last laid, and one Undo brings back both" {
  tab = open_copy()
  for place in [(3000, 3000), (5800, 3000), (7000, 1000)] { draw(tab, "Birdseed", [place]) }
  draw(tab, "Toy mice", [(1000, 2400)])
  tab.click("Build")

  // The slider goes too far, and comes back.
  for key in ["home", "right", "right"] { tab.press_in("Supply of seed", key) }
  tab.click("Play this room")
  expect supplies(tab) == ["0", "19"] and color(tab, 7000, 1000).a == 0
  expect color(tab, 3000, 3000).a == 255 and color(tab, 5800, 3000).a == 255
  tab.click("Undo")
  expect supplies(tab) == ["17", "19"] and color(tab, 7000, 1000).a == 255
}

test "a name is saved as it's typed, and each field is one step of Undo" {
  set_time_limit(120s)
  tab = build_copy()
  for typed in ["A", "At", "Attic "] { tab.type("Name", typed) }
  expect tab.value("Name") == "Attic " and listed(open_game()) == ["Attic: 0"]
  tab.type("Supply of mice", "40")
  tab.type("Supply of seed", "0")
  expect tab.texts(css(".stock strong")) == ["0", "40"]
  tab.click("Undo")
  expect tab.texts(css(".stock strong")) == ["20", "40"]
  for _ in 0..2 { tab.click("Undo") }
  expect tab.value("Name") == "Copy of The Long Gallery" and tab.is_disabled("Undo")
}

test "a name that's blank or too long is refused, and the room keeps the one that it had" {
  tab = build_copy()
  tab.type("Name", "🐭".repeat(40))
  expect title(tab) == "🐭".repeat(40) and not tab.overflows_horizontally(css("html"))
  tab.type("Name", each(" ", "🐭".repeat(41)))
  expect tab.is_visible("A name needs 1 to 40 characters.")
  tab.press("enter")
  expect tab.value("Name") == "Copy of The Long Gallery" and tab.is_disabled("Undo")
}

test "two tabs that are painting their own rooms at the same time both keep their work" {
  set_time_limit(120s)
  one = build_copy()
  point(one, 3400, 3400)
  one.pointer_down()
  other = open_game()
  make_room(other, "An empty room")
  point(other, 5000, 3400)
  other.pointer_down()
  for tab in [one, other] { tab.pointer_up() }
  one.reload()
  for position in [1, 2] {
    open_listed(one, position)
    expect (is_wall(one, 8, 8), is_wall(one, 12, 8)) == (position == 1, position == 2)
  }
}
