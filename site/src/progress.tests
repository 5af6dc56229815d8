import random
import test_tabs { BrowserTab, css, wait }
import ./helpers {
  draw, far_link, far_text, lay, open_game, palace_stars, run_to_end, saved_trails, shared, stars,
  supplies,
}
import ./rules/helpers as rules { far }

with test_tabs

fn gallery_stars(tab: BrowserTab) -> Text { tab.name_of(css("#stars-gallery")) }

test "stars are given when the replay ends, and are kept after a reload" {
  tab = open_game()
  lay(tab, [far])
  expect tab.is_visible("…with at most 4 baits (1 laid)")
  tab.click("Release the griffin")
  tab.click("Fast")
  wait(1s)
  expect gallery_stars(tab) == "0 stars" and not tab.is_visible("Next room")
  wait(3s)
  expect gallery_stars(tab) == "3 stars" and stars(tab) == 3

  tab.click("Next room")
  expect tab.texts(css("h2")) == ["The Porcelain Corner"] and stars(tab) == 0
  tab.reload()
  expect gallery_stars(tab) == "3 stars" and palace_stars(tab) == 3
}

test "a worse walk shows its own stars, and doesn't take away the best" {
  tab = open_game()
  lay(tab, [far])
  run_to_end(tab)
  tab.click("Back to the trails")
  draw(tab, "Birdseed", [(4200, 2700)])
  draw(tab, "Birdseed", [(5200, 3100)])
  run_to_end(tab)
  expect tab.texts(css(".goals .won")) == ["Get it to bed"] and gallery_stars(tab) == "3 stars"
}

test "the last room counts up the stars of the whole palace" {
  tab = open_game()
  tab.store(:local, "two-baits", `{"stars":{"gallery":2,"ming":1,"demolished":3}}`)
  tab.click("The Royal Apartments")
  for place in [(8700, 1300), (2400, 2500), (7500, 3700), (6800, 5300)] {
    draw(tab, "Birdseed", [place])
  }

  for place in [(8300, 3500), (800, 5000), (2100, 2100)] { draw(tab, "Toy mice", [place]) }
  run_to_end(tab)
  expect tab.is_visible("That's the last room. You have 6 of the palace's 30 stars.")
}

test "each room keeps its own trails, and a reload comes back to the same room" {
  tab = open_game()
  draw(tab, "Birdseed", [(1000, 2400), (2120, 2400)])
  tab.click("The Ballroom")
  draw(tab, "Toy mice", [(1400, 3000)])
  draw(tab, "Toy mice", [(1400, 2000)])
  tab.click("Undo")
  tab.reload()
  expect tab.texts(css("h2")) == ["The Ballroom"] and supplies(tab) == ["28", "27"]
  tab.click("The Long Gallery")
  expect supplies(tab) == ["17", "20"]
}

test "two tabs in different rooms don't lose each other's trails" {
  (one, other) = (open_game(), open_game())
  other.click("The Ballroom")
  draw(one, "Birdseed", [(1000, 2400)])
  draw(other, "Toy mice", [(1400, 3000)])
  other.click("The Long Gallery")
  one.click("The Ballroom")
  expect supplies(other) == ["19", "20"] and supplies(one) == ["28", "27"]
}

test "a second tab in the same room adds to the first one's trails" {
  (one, other) = (open_game(), open_game())
  draw(one, "Birdseed", [(1000, 2400), (2120, 2400)])
  draw(other, "Toy mice", [(1400, 3000)])
  one.reload()
  expect supplies(one) == ["17", "19"]
}

test "Undo after a link brings back the trails that another tab has laid since" {
  (one, other) = (open_game(), open_game(address: far_link))
  draw(one, "Toy mice", [(1000, 2400)])
  other.click("Back to the trails")
  expect supplies(other) == ["19", "20"]
  other.click("Undo")
  one.reload()
  expect supplies(one) == ["20", "19"] and supplies(other) == ["20", "19"]
}

test "a friend's trails stay as they've been changed when another tab saves the room" {
  (one, other) = (open_game(), open_game(address: far_link))
  other.click("Back to the trails")
  draw(other, "Birdseed", [(5000, 3000)])
  draw(one, "Toy mice", [(1000, 2400)])
  expect shared(other) == "gallery/{far_text}-s5000x3000" and saved_trails(one) == "m1000x2400"

  // They still count as changed, so another link doesn't take their place.
  other.visit("/#gallery/s3000x3400")
  other.press("ctrl+z")
  expect supplies(other) == ["18", "20"]
  other.click("Undo")
  expect supplies(other) == ["20", "19"]
}

test "a friend's trails that another tab saves exactly earn stars from the next release on" {
  (one, other) = (open_game(), open_game(address: far_link))
  lay(one, [far])
  other.press_in("Replay", "end")
  expect gallery_stars(other) == "0 stars"
  other.click("Back to the trails")
  run_to_end(other)
  expect gallery_stars(other) == "3 stars"
}

test "work on a friend's trails doesn't write over a save that this tab hasn't heard of" {
  tab = open_game(address: far_link)
  tab.click("Back to the trails")
  tab.store(:local, "two-baits", `{"trails":{"gallery":"s1000x2400"}}`, is_heard: false)
  draw(tab, "Toy mice", [(1400, 3000)])
  for button in ["Undo", "Redo", "Clear"] { tab.click(button) }
  expect saved_trails(tab) == "s1000x2400"
}

test "a tab that was frozen doesn't save over the trails that it missed" {
  tab = open_game()
  tab.hide()
  tab.store(:local, "two-baits", `{"trails":{"gallery":"s1000x2400"}}`, is_heard: false)
  tab.show()
  draw(tab, "Toy mice", [(1400, 3000)])
  tab.reload()
  expect supplies(tab) == ["19", "19"]
}

test "a replay keeps its own baits and its own link when another tab changes the trails" {
  (one, other) = (open_game(), open_game())
  lay(one, [far])
  run_to_end(one)
  draw(other, "Toy mice", [(1400, 3000)])
  one.click("Share")
  expect (one.copied() else "").ends_with("#gallery/{far_text}")
  expect one.is_visible("…with at most 4 baits (1 laid)")
  one.click("Back to the trails")
  expect one.is_visible("…with at most 4 baits (2 laid)")
}

test "work in another room's tab leaves this one's Undo alone" {
  (one, other) = (open_game(), open_game())
  draw(one, "Birdseed", [(1000, 2400)])
  other.click("The Ballroom")
  draw(other, "Toy mice", [(1400, 3000)])
  one.click("Undo")
  expect supplies(one) == ["20", "20"]
}

fn saved_count(tab: BrowserTab, letter: u8) -> Int {
  saved_trails(tab).bytes.count(it => it == letter)
}

test "however two tabs take turns, both show what's saved, and neither changes the other's baits" {
  set_time_limit(120s)
  var rng = random.new(each(0..3))

  // One tab lays only seed and the other only mice, so it's plain whose each bait is.
  tabs = [open_game(), open_game()]
  (tools, letters) = (["Birdseed", "Toy mice"], "sm")
  for turn in 0..24 {
    who = rng.below(2)
    (tab, my_letter, their_letter) = (tabs[who], letters[who], letters[1 - who])
    (mine, theirs) = (saved_count(tab, my_letter), saved_count(tab, their_letter))
    match rng.below(8) {
      0..=2 => {
        draw(tab, tools[who], [(1000 + 300 * turn, 3200)])
        expect saved_count(tab, my_letter) == mine + 1
      }
      3 | 4 => tab.press("ctrl+z")
      5 => tab.press("ctrl+shift+z")
      6 => {
        tab.visit(far_link)
        tab.press("ctrl+z")
      }
      else => for room in ["The Ballroom", "The Long Gallery"] { tab.click(room) }
    }

    expect saved_count(tab, their_letter) == theirs
    left = ["{20 - saved_count(tab, 's')}", "{20 - saved_count(tab, 'm')}"]
    expect supplies(tabs[0]) == left and supplies(tabs[1]) == left
  }
}

test "the game goes on if what's saved is nonsense, or nothing can be saved" {
  tab = open_game()
  tab.store(:local, "two-baits", each("?", `{"room":"attic","trails":{"gallery":"s0x0-x"}}`))
  tab.reload()
  tab.set_storage_full(true)
  draw(tab, "Birdseed", [(1000, 2400)])
  expect tab.texts(css("h2")) == ["The Long Gallery"] and supplies(tab) == ["19", "20"]
}

test "trails that can't be saved stay on the floor when the tab is left and come back to" {
  tab = open_game()
  draw(tab, "Birdseed", [(1000, 2400)])
  tab.set_storage_full(true)
  draw(tab, "Toy mice", [(1400, 3000)])
  tab.hide()
  tab.show()
  wait(1s)
  expect supplies(tab) == ["19", "19"]
}
