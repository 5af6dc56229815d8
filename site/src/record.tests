import test_tabs { BrowserTab, css }
import ./helpers {
  color, draw, limit, listed, no_limit, offers, one_bait, open_copy, open_game, run_to_end, stars, supplies,
  win_with_far_seed,
}

with test_tabs

fn walk_after(tab: BrowserTab, tool: Str, x: Int, y: Int) {
  tab.click("Back to the trails")
  draw(tab, tool, [(x, y)])
  run_to_end(tab)
}

test "the record is the fewest baits that have won, and sets the limit and the hint" {
  set_time_limit(120s)
  tab = open_copy()
  expect supplies(tab) == ["20", "20"] and stars(tab) == 0 and limit(tab) == no_limit
  expect tab.is_disabled("Hint") and offers(tab).is_empty()
  expect tab.has_text(css("aside"), "To share this room, get the griffin to bed")
  draw(tab, "Birdseed", [(9000, 1300)])
  draw(tab, "Birdseed", [(4600, 3300)])
  run_to_end(tab)
  expect tab.is_visible("Nothing was broken.") and offers(tab) == ["Share this room", "Share"]
  expect stars(tab) == 3 and limit(tab) == "…with at most 2 baits"
  walk_after(tab, "Sweep", 4600, 3300)
  expect stars(tab) == 3 and limit(tab) == one_bait
  walk_after(tab, "Birdseed", 4600, 3300)
  expect stars(tab) == 2
    and limit(tab) == one_bait
    and tab.is_visible("This room's record is 1 bait.")

  tab.reload()
  tab.click("Clear")
  expect color(tab, 9000, 1300).a == 0 and stars(tab) == 3
  tab.click("Hint")
  expect color(tab, 9000, 1300).a > 150 and color(tab, 4600, 3300).a == 0

  tab.click("The Long Gallery")
  expect supplies(tab) == ["20", "20"] and tab.count(css("nav .won")) == 0
}

test "the record and the stars outlast Undo and Redo of the trails" {
  tab = open_copy()
  win_with_far_seed(tab)
  tab.press("ctrl+z")
  expect supplies(tab) == ["20", "20"] and stars(tab) == 3 and limit(tab) == one_bait
  tab.click("Redo")
  tab.click("Undo")
  tab.reload()
  expect limit(tab) == one_bait and listed(tab) == ["Copy of The Long Gallery: 3"]
}

test "a record that another tab sets isn't lost to this one's next stroke" {
  one = open_copy()
  other = open_game()
  win_with_far_seed(other)
  draw(one, "Toy mice", [(1400, 3000)])
  one.reload()
  expect limit(one) == one_bait and stars(one) == 3 and supplies(one) == ["19", "19"]
}
