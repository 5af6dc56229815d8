import test_tabs { css, role }
import ./helpers {
  color, draw, far_text, is_color, lay, listed, make_room, open_copy, open_game, open_listed,
  run_to_end, saved_trails, store_rooms, supplies, title,
}
import ./rules/helpers as rules { far }

with test_tabs

test "a copy has the room's floor and supply, but not its trails or stars, and leaves it as it was" {
  tab = open_game()
  lay(tab, [far])
  run_to_end(tab)
  make_room(tab, "A copy of this room")
  tab.click("Play this room")
  expect title(tab) == "Copy of The Long Gallery" and supplies(tab) == ["20", "20"]
  expect is_color(color(tab, 6400, 5200, canvas: "palace"), 0x45a9c9)

  draw(tab, "Toy mice", [(1000, 2400)])
  tab.reload()
  expect title(tab) == "Copy of The Long Gallery" and supplies(tab) == ["20", "19"]
  expect listed(tab) == ["Copy of The Long Gallery: 0"] and saved_trails(tab) == far_text
}

test "rooms are listed oldest first, and a copy's name is cut to fit" {
  tab = open_copy()
  for _ in 0..3 { make_room(tab, "A copy of this room") }
  make_room(tab, "An empty room")
  expect color(tab, 4600, 1000, canvas: "palace").r < 120
  expect listed(tab)[2..] == [
    "Copy of Copy of Copy of The Long Gallery: 0",
    "Copy of Copy of Copy of Copy of The Long: 0",
    "New room: 0",
  ]
  open_listed(tab, 1)
  expect title(tab) == "Copy of The Long Gallery"
    and color(tab, 4600, 1000, canvas: "palace").r > 200
}

test "a room is deleted only after a confirmation, and another tab then leaves it" {
  set_time_limit(120s)
  tab = open_copy()
  other = open_game()
  tab.click("My rooms")
  tab.click("Delete Copy of The Long Gallery")
  tab.click("Cancel")
  expect tab.count(css("dialog li")) == 1 and title(other) == "Copy of The Long Gallery"
  tab.click("Delete Copy of The Long Gallery")
  tab.click("Delete")
  expect tab.has_text(role(:dialog), "There are none yet.")
  expect other.is_visible("“Copy of The Long Gallery” was deleted in another tab.")
  tab.reload()
  for each_tab in [tab, other] {
    expect title(each_tab) == "The Long Gallery" and listed(each_tab).is_empty()
  }
}

test "there can be thirty rooms, and the page says why there can't be more" {
  set_time_limit(120s)
  tab = open_game()
  store_rooms(tab, 29)
  make_room(tab, "An empty room")
  make_room(tab, "A copy of this room")
  expect tab.is_visible(
    "You have 30 rooms, which is all that you can keep. Delete one to make space."
  )
  expect title(tab) == "New room" and listed(tab).size == 30
}

test "a second tab in the same made room adds to the first one's trails" {
  set_time_limit(120s)
  one = open_copy()
  other = open_game()
  draw(one, "Birdseed", [(1000, 2400)])
  draw(other, "Toy mice", [(1400, 3000)])
  expect supplies(one) == ["19", "19"] and one.is_disabled("Undo")
}

test "a saved room that's nonsense is left out, and costs no other" {
  tab = open_copy()
  nonsense = each("?", `{"name":"a","layout":"?","record":"","stars":0,"trails":""}`)
  tab.store_file("two-baits-rooms/bad", nonsense.bytes)
  tab.store(:local, "two-baits", `{"room":"bad"}`)
  tab.reload()
  expect title(tab) == "The Long Gallery" and listed(tab) == ["Copy of The Long Gallery: 0"]
}

test "a room that can't be saved can still be played" {
  tab = open_game()
  tab.set_storage_full(true)
  make_room(tab, "An empty room")
  tab.click("Play this room")
  draw(tab, "Birdseed", [(1000, 2400)])
  expect title(tab) == "New room" and supplies(tab) == ["19", "20"]
}
