import test_tabs { BrowserTab, css }
import ./helpers {
  build, draw, gift, lay, limit, listed, make_room, marked_seeds, message, no_limit, notice,
  nudge_far_seed, offers, on_floor, one_bait, open_copy, open_game, open_listed, room_address,
  shared, stars, supplies, title, walk, won_with,
}
import ./rules/bait { Bait }
import ./rules/helpers as rules { far, middle, near }
import ./rules/room_link

with test_tabs

const two_baits = "…with at most 2 baits"
const beaten_with_one = "A friend won this room with 1 bait. Can you match it?"
const beaten_with_two = "A friend won this room with 2 baits. Can you match it?"

fn sweep(tab: BrowserTab, bait: Bait) { draw(tab, "Sweep", [(bait.at.x, bait.at.y)]) }

test "a friend's better record is the one to beat, until the keeper matches it" {
  set_time_limit(120s)
  tab = won_with([far, near])
  tab.click("Hint")
  tab.visit(room_address(won_with([far], browser: "friend")))
  expect on_floor(tab) == [far, near] and marked_seeds(tab).is_empty() and stars(tab) == 3
  expect limit(tab) == one_bait and message(tab) == beaten_with_one and notice(tab) == ""
  tab.click("Hint")
  expect marked_seeds(tab) == [far]
  expect walk(tab) == 2 and message(tab) == beaten_with_one

  sweep(tab, near)
  expect walk(tab) == 3 and message(tab) == ""
  tab.reload()
  expect limit(tab) == one_bait and message(tab) == ""
}

test "a friend's record that ties or is worse changes nothing" {
  set_time_limit(120s)
  tab = won_with([far, near])
  tab.visit(gift(record: each<List<Bait>>([far, middle], [far, near, middle])))
  tab.click("Hint")
  expect message(tab) == "" and limit(tab) == two_baits and marked_seeds(tab) == [far, near]
}

test "of several links, the best record stands" {
  set_time_limit(120s)
  tab = won_with([far, near, middle])
  first = gift(record: [far, near])
  for link in [first, gift(record: [far, middle])] { tab.visit(link) }
  tab.click("Hint")
  expect limit(tab) == two_baits
    and message(tab) == beaten_with_two
    and marked_seeds(tab) == [far, near]
  for link in [gift(record: [far]), first] {
    tab.visit(link)
    expect limit(tab) == one_bait and message(tab) == beaten_with_one
  }
}

test "with no record of the keeper's, a friend's sets the limit, and both kinds of Share pass it on" {
  set_time_limit(120s)
  tab = open_copy()
  tab.visit(gift())
  expect limit(tab) == one_bait and not tab.is_disabled("Hint") and stars(tab) == 0
  third = open_game(address: room_address(tab), browser: "third")
  expect title(third) == "Copy of The Long Gallery" and limit(third) == one_bait
  lay(tab, [far, near])
  expect walk(tab) == 2 and message(tab) == beaten_with_one and stars(tab) == 2
  sent = room_link.read(shared(tab)) else panic("the link is sound")
  expect sent.room.record?.baits == [far].list() and sent.trails == [far, near].list()
}

test "a friend's record outlasts a new name but no other change, and Undo brings it back" {
  set_time_limit(120s)
  tab = won_with([far, near])
  tab.visit(gift())
  tab.click("Build")
  tab.type("Name", "Attic")
  expect limit(tab) == one_bait and message(tab) == beaten_with_one
  if each(true, false) { build(tab, "Carpet", [(1, 1)]) } else { tab.type("Supply of mice", "3") }
  expect message(tab) == "" and limit(tab) == no_limit and offers(tab).is_empty()
  for name in ["Attic", "Copy of The Long Gallery"] {
    tab.click("Undo")
    expect title(tab) == name and limit(tab) == one_bait and message(tab) == beaten_with_one
  }
}

test "a replay's link brings its record, which stays when its trails go" {
  set_time_limit(120s)
  friend = won_with([far], browser: "friend")
  nudge_far_seed(friend)
  tab = won_with([far, near])
  tab.visit("/#{shared(friend)}")
  tab.press_in("Replay", "end")
  expect stars(tab) == 1 and notice(tab).starts_with("These trails came from a link")
  expect limit(tab) == one_bait and message(tab) == beaten_with_one
  if each(true, false) { tab.click("Put mine back") } else { tab.press("ctrl+z") }
  expect on_floor(tab) == [far, near] and notice(tab) == ""
  expect limit(tab) == one_bait and message(tab) == beaten_with_one
}

test "a friend's trails match their record only once they're kept and released" {
  set_time_limit(120s)
  tab = open_copy()
  are_own = each(false, true)
  if are_own { lay(tab, [far]) }
  tab.visit(gift(trails: [far]))
  tab.press_in("Replay", "end")
  tab.click("Back to the trails")
  if not are_own {
    expect walk(tab) == 3
    tab.click("Keep these trails")
  }

  expect message(tab) == beaten_with_one and stars(tab) == 0
  expect walk(tab) == 3 and message(tab) == "" and stars(tab) == 3
}

test "a friend's record is never saved, even along with the keeper's later work" {
  set_time_limit(120s)
  tab = won_with([far, near])
  tab.visit(gift(trails: each<List<Bait>?>(none, some([far]))))
  if tab.is_visible("Put mine back") { tab.click("Put mine back") }
  lay(tab, [middle])
  expect walk(tab) == 2 and tab.has_text(css("hgroup"), "Your friend's record isn't saved")
  tab.reload()
  tab.click("Hint")
  expect message(tab) == "" and limit(tab) == two_baits and marked_seeds(tab) == [far, near]
  expect supplies(tab) == ["17", "20"] and listed(tab) == ["Copy of The Long Gallery: 3"]
}

test "a room that isn't saved has no message, even once it's kept" {
  set_time_limit(120s)
  tab = open_game(address: gift(record: [far, near]))
  tab.visit(gift())
  expect limit(tab) == one_bait and message(tab) == ""
  tab.click("Keep this room")
  tab.visit(gift())
  expect limit(tab) == one_bait and message(tab) == ""
}

test "a friend's record waits in its own room while the keeper is elsewhere" {
  set_time_limit(120s)
  tab = won_with([far, near, middle])
  tab.visit(gift())
  make_room(tab, "A copy of this room")
  expect message(tab) == "" and limit(tab) == no_limit
  tab.click("The Long Gallery")
  expect message(tab) == ""
  tab.visit(gift(record: [far, near]))
  expect title(tab) == "Copy of The Long Gallery" and message(tab) == beaten_with_one

  // One that has been dropped stays dropped, even once the room is as it was.
  tab.click("Build")
  for tool in ["Carpet", "Floor"] { build(tab, tool, [(1, 1)]) }
  for position in [2, 1] { open_listed(tab, position) }
  expect message(tab) == "" and limit(tab) == no_limit
}

test "a friend's record outlasts another tab's work, until that matches it or changes the room" {
  set_time_limit(120s)
  other = won_with([far, near, middle])
  tab = open_game(address: gift())
  sweep(other, middle)
  expect walk(other) == 3 and limit(other) == two_baits
  expect supplies(tab) == ["18", "20"] and message(tab) == beaten_with_one

  (is_away, is_matched) = (each(false, true), each(false, true))
  if is_away { tab.click("The Ballroom") }
  if is_matched {
    sweep(other, near)
    expect walk(other) == 3
  } else {
    other.click("Build")
    build(other, "Carpet", [(1, 1)])
  }

  if is_away { open_listed(tab, 1) }
  expect message(tab) == "" and limit(tab) == if is_matched { one_bait } else { no_limit }
}

test "the handbook says how a friend's record works" {
  tab = open_game()
  tab.click("How to play")
  for words in ["When a friend beats your record", "as few baits", "only until a reload"] {
    expect tab.has_text(css("dialog"), words)
  }
}
