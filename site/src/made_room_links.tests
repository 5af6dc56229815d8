// Links to the rooms that people have made, with or without trails.
import json
import test_tabs { css }
import ./helpers {
  build, build_copy, color_under, copied_address, draw, far_link, fullest, gift, lay, limit, listed,
  make_room, marked_seeds, message, no_limit, notice, nudge_far_seed, offers, on_floor, one_bait,
  open_copy, open_game, open_listed, room_address, run_to_end, shared, stars, store_rooms, supplies,
  title, walk, win_with_far_seed,
}
import ./my_rooms { SavedRoom }
import ./rules/helpers as rules { cell, far, gallery_copy, mouse, near, nudged, seed }
import ./rules/layout_text
import ./rules/made_room { MadeRoom }
import ./rules/plan { Plan }

with test_tabs

test "a friend's room can be won but isn't saved, until it's kept beside one of the same name" {
  set_time_limit(120s)
  name = "Léo's <b>#1</b> / 100%"
  maker = build_copy()
  maker.type("Name", name)
  maker.click("Play this room")
  win_with_far_seed(maker)
  maker.click("Share this room")
  link = copied_address(maker)

  tab = open_game(address: link, browser: "friend")
  expect title(tab) == name and notice(tab).starts_with("This is a friend's room, and isn't saved.")
  expect supplies(tab) == ["20", "20"] and color_under(tab, far).a == 0
  expect limit(tab) == one_bait and stars(tab) == 0 and not tab.is_visible("Build")
  tab.click("Hint")
  expect marked_seeds(tab) == [far]
  win_with_far_seed(tab)
  tab.click("Back to the trails")
  expect stars(tab) == 3
  tab.reload()
  expect title(tab) == "The Long Gallery" and listed(tab).is_empty()

  make_room(tab, "An empty room")
  tab.type("Name", name)
  tab.visit(link)
  win_with_far_seed(tab)
  tab.click("Keep this room")
  expect notice(tab) == "" and tab.is_visible("Build")
  tab.reload()
  expect listed(tab) == ["{name}: 0", "{name}: 3"] and supplies(tab) == ["19", "20"]

  tab.click("The Ballroom")
  tab.visit(link)
  expect notice(tab) == "" and supplies(tab) == ["19", "20"] and stars(tab) == 3
  expect listed(tab).size == 2
}

test "a replay's link plays as a friend's trails, and keeping them keeps the room" {
  set_time_limit(120s)
  maker = open_copy()
  win_with_far_seed(maker)
  maker.click("Back to the trails")
  nudge_far_seed(maker)
  link = "/#{shared(maker)}"

  tab = open_game(address: link, browser: "friend")
  tab.press_in("Replay", "end")
  expect stars(tab) == 1 and limit(tab) == one_bait
  expect notice(tab) == "This friend's room isn't saved. Nor are their trails, which earn no stars."
  expect listed(tab).is_empty() and tab.stored(:local, "two-baits") is none

  tab.click("Keep these trails")
  tab.reload()
  expect listed(tab) == ["Copy of The Long Gallery: 0"] and "/#{shared(tab)}" == link
}

test "a damaged link changes nothing that's on the floor or saved" {
  set_time_limit(120s)
  var walled = gallery_copy()
  for row in [7, 8] { walled.paint(cell(11, row), :furnishing(:wall)) }
  link = gift(trails: [nudged])
  damaged = each(
    Text(link.first_bytes(link.size / 2)),
    link.replace(layout_text.write(gallery_copy()), layout_text.write(walled)),
  )
  tab = open_copy()
  draw(tab, "Toy mice", [(1000, 2400)])
  tab.visit(damaged)
  expect tab.is_visible("That link is damaged, so its room can't be shown.")
  expect supplies(tab) == ["20", "19"] and notice(tab) == "" and tab.address() == "/"
  tab.reload()
  expect supplies(tab) == ["20", "19"] and listed(tab) == ["Copy of The Long Gallery: 0"]
}

test "a link leaves a saved room as it is, and a friend's trails set no record until they're kept" {
  set_time_limit(120s)
  maker = open_copy()
  draw(maker, "Toy mice", [(1000, 2400)])
  tab = open_game(address: gift(trails: [far]))
  tab.press_in("Replay", "end")
  expect title(tab) == "Copy of The Long Gallery" and limit(tab) == one_bait
  expect notice(tab).ends_with("Keeping them replaces yours.")
  expect limit(maker) == no_limit and offers(maker).is_empty()
  expect supplies(maker) == ["20", "19"] and listed(maker) == ["Copy of The Long Gallery: 0"]
  tab.click("Keep these trails")
  run_to_end(tab)
  expect limit(maker) == one_bait and stars(maker) == 3
}

test "a room's link takes a friend's trails off a saved room" {
  tab = open_copy()
  tab.visit(gift(trails: [far]))
  tab.visit(gift())
  expect notice(tab) == "" and supplies(tab) == ["20", "20"]
}

test "a second link takes back no change that was made to the room under the first" {
  tab = open_copy()
  tab.visit(gift(trails: [far]))
  tab.click("Build")
  tab.type("Name", "Attic")
  tab.visit(gift(trails: [mouse(1000, 2400)]))
  expect listed(tab) == ["Attic: 0"] and tab.is_visible("Replay")
}

test "building under a friend's trails fits both to the room, and saves only the keeper's" {
  tab = open_copy()
  draw(tab, "Toy mice", [(1000, 2400)])
  draw(tab, "Toy mice", [(4600, 3000)])
  tab.visit(gift(trails: [far, seed(4600, 3000)]))
  tab.click("Build")
  build(tab, "Wall", [(11, 7)])
  expect notice(tab) == "These trails came from a link, and aren't saved."
  tab.click("Play this room")
  expect supplies(tab) == ["19", "20"]
  tab.reload()
  expect supplies(tab) == ["20", "19"]
}

test "a replay of the friend's room that's open leaves the keeper's trails and stars there" {
  tab = open_game(address: gift())
  win_with_far_seed(tab)
  tab.visit(gift(trails: [mouse(1000, 2400)]))
  tab.click("Keep this room")
  expect notice(tab).starts_with("These trails came from a link")
  tab.reload()
  expect supplies(tab) == ["19", "20"] and listed(tab) == ["Gift: 3"]
}

test "with thirty rooms, neither a friend's room nor their trails can be kept" {
  set_time_limit(120s)
  tab = open_game()
  store_rooms(tab, 30)
  tab.visit(gift(trails: [far]))
  tab.click(each("Keep this room", "Keep these trails"))
  expect tab.has_text(css(".toast"), "You have 30 rooms")
  expect notice(tab).ends_with("which earn no stars.")
}

test "an old link wins over the made room that was last open" {
  set_time_limit(120s)
  _ = open_copy()
  tab = open_game(address: far_link)
  expect title(tab) == "The Long Gallery" and tab.is_visible("Replay")
}

test "the fullest room, record and trails make a link of under 2,000 characters, and can be kept" {
  set_time_limit(120s)
  link = fullest().1
  tab = open_game()
  store_rooms(tab, 29)
  tab.visit(link)
  tab.click("Keep these trails")
  tab.reload()
  expect limit(tab) == "…with at most 80 baits"
  expect "/#{shared(tab)}" == link and (tab.copied() else "").size < 2000
}

test "the fullest link brings its record to a saved room, and a phone still has one line for it" {
  set_time_limit(120s)
  (built, link) = fullest()
  tab = open_game()
  tab.resize(360, 640)
  store_rooms(tab, 29)
  unwon = SavedRoom.of(MadeRoom("🐭".repeat(40), built), Plan(built.room()))
  tab.store_file("two-baits-rooms/full", json.encode(unwon).bytes)
  tab.visit(link)
  expect message(tab) == "A friend won this room with 80 baits. Can you match it?"
  expect tab.bounding_box(css(".challenge")).height == 16.0 and "/#{shared(tab)}" == link
  expect tab.stored_file("two-baits-rooms/full")?.text() == json.encode(unwon)
}

test "a link to the keeper's very own trails earns nothing until they release the griffin" {
  set_time_limit(120s)
  is_made = each(false, true)
  tab = if is_made { open_copy() } else { open_game() }
  lay(tab, [far])
  tab.visit(if is_made { gift(trails: [far]) } else { far_link })
  tab.press_in("Replay", "end")
  tab.click("Back to the trails")
  expect notice(tab) == "" and stars(tab) == 0
  run_to_end(tab)
  tab.click("Back to the trails")
  expect stars(tab) == 3
}

// Links like this one are already out in the world, so it's written out and not made by the code.
const sent_long_ago = "/#made/R2lmdA/IygFFBH4DOQ/IsQFFIPoCWA/20.20.3x10xeast.16x3xeast."
  + "wwwwwwwwwwwwwwwwwwwwwwwwwoooooooooowooooooooooowwovottttovowouooooooojow"
  + "wooottttooowooooooooooowwoooooooooowooooooooooowworrrrrrroowooooooooooow"
  + "worrrrrrrovwvoooooooooowworrrrrrroooooooooooooowwooooooooooooooorrrrroow"
  + "woooooooooowoooorrrrroowwooooooooovwvooorrrrroowwoooooooooowooooooooooow"
  + "wojooooouoowoopppppoomowwoooooooooowoopppppoooowwwwwwwwwwwwwwwwwwwwwwwww"

test "a replay's link that was sent long ago plays the same walk, and is shared as it came" {
  tab = open_game(address: sent_long_ago)
  tab.press_in("Replay", "end")
  expect title(tab) == "Gift" and notice(tab).starts_with("This friend's room isn't saved.")
  expect tab.texts(css(".time")) == ["2.1 s"] and tab.is_visible("It sat down, bored")
  expect tab.texts(css(".total dd")) == ["0 crowns"] and "/#{shared(tab)}" == sent_long_ago
  tab.click("Back to the trails")
  expect limit(tab) == "…with at most 2 baits" and supplies(tab) == ["19", "19"]
}

test "of the rooms that match a link, it opens one of its name, or the open one, or the oldest" {
  set_time_limit(120s)
  tab = open_game()
  for name in ["Attic", "Gift", "Cellar"] {
    make_room(tab, "A copy of this room")
    tab.type("Name", name)
  }

  tab.visit(gift())
  expect title(tab) == "Gift"
  tab.click("Build")
  tab.type("Name", "Loft")
  open_listed(tab, 3)
  tab.visit(gift())
  expect title(tab) == "Cellar"

  // A new tab goes back to the last room before it looks at the link.
  expect title(open_game(address: gift())) == "Cellar"
  tab.click("The Ballroom")
  tab.visit(gift())
  expect title(tab) == "Attic" and listed(tab) == ["Attic: 0", "Loft: 0", "Cellar: 0"]
}

test "a record that beats the link's in a friend's room is the one that's shared and kept" {
  set_time_limit(120s)
  tab = open_game(address: gift(record: [far, near]))
  lay(tab, [far])
  expect walk(tab) == 3 and limit(tab) == one_bait and message(tab) == ""
  expect limit(open_game(address: room_address(tab), browser: "third")) == one_bait
  tab.click("Keep this room")
  tab.reload()
  expect title(tab) == "Gift" and on_floor(tab) == [far] and limit(tab) == one_bait
  expect listed(tab) == ["Gift: 3"]
}

test "a copy of a friend's room has none of its baits, record or stars, and doesn't keep it" {
  set_time_limit(120s)
  tab = open_game(address: gift())
  lay(tab, [far])
  expect walk(tab) == 3
  make_room(tab, "A copy of this room")
  expect title(tab) == "Copy of Gift" and on_floor(tab).is_empty() and notice(tab) == ""
  expect limit(tab) == no_limit and stars(tab) == 0 and tab.is_disabled("Hint")
  expect listed(tab) == ["Copy of Gift: 0"]
}

test "undoing Keep these trails makes them a friend's again, and leaves their room saved" {
  set_time_limit(120s)
  tab = open_game(address: gift(trails: [nudged]))
  for button in ["Keep these trails", "Undo"] { tab.click(button) }
  expect supplies(tab) == ["19", "20"] and notice(tab).starts_with("These trails came from a link")
  expect listed(tab) == ["Gift: 0"]
  tab.reload()
  expect title(tab) == "Gift" and supplies(tab) == ["20", "20"] and limit(tab) == one_bait
}
