import random
import test_tabs { BrowserTab, css }
import ./helpers {
  build, color_under, draw, gift, lay, limit, listed, marked_seeds, message, no_limit, offers,
  one_bait, open_copy, open_game, palace_stars, run_to_end, stars, supplies, title,
  win_with_far_seed,
}
import ./rules/bait { Bait }
import ./rules/helpers as rules { far, middle, near }

with test_tabs

fn walk_after(tab: BrowserTab, tool: Str, bait: Bait) {
  tab.click("Back to the trails")
  draw(tab, tool, [(bait.at.x, bait.at.y)])
  run_to_end(tab)
}

test "the record is the fewest baits that have won, and sets the limit and the hint" {
  set_time_limit(120s)
  tab = open_copy()
  expect supplies(tab) == ["20", "20"] and stars(tab) == 0 and limit(tab) == no_limit
  expect tab.is_disabled("Hint") and offers(tab).is_empty()
  expect tab.has_text(css("aside"), "To share this room, get the griffin to bed")
  lay(tab, [far, near])
  run_to_end(tab)
  expect tab.is_visible("Nothing was broken.") and offers(tab) == ["Share this room", "Share"]
  expect stars(tab) == 3 and limit(tab) == "…with at most 2 baits"
  walk_after(tab, "Sweep", near)
  expect stars(tab) == 3 and limit(tab) == one_bait
  walk_after(tab, "Birdseed", near)
  expect stars(tab) == 2
    and limit(tab) == one_bait
    and tab.is_visible("This room's record is 1 bait.")

  tab.reload()
  tab.click("Clear")
  expect color_under(tab, far).a == 0 and stars(tab) == 3
  tab.click("Hint")
  expect marked_seeds(tab) == [far] and color_under(tab, near).a == 0

  tab.click("The Long Gallery")
  expect supplies(tab) == ["20", "20"] and palace_stars(tab) == 0
}

test "the record and the stars outlast Undo and Redo of the trails" {
  tab = open_copy()
  win_with_far_seed(tab)
  tab.press("ctrl+z")
  expect supplies(tab) == ["20", "20"] and stars(tab) == 3 and limit(tab) == one_bait
  tab.click("Redo")
  tab.click("Undo")
  tab.reload()
  expect limit(tab) == one_bait and listed(tab) == ["Copy of The Long Gallery: 3"]
}

test "a record that another tab sets isn't lost to this one's next stroke" {
  set_time_limit(120s)
  one = open_copy()
  other = open_game()
  win_with_far_seed(other)
  draw(one, "Toy mice", [(1400, 3000)])
  one.reload()
  expect limit(one) == one_bait and stars(one) == 3 and supplies(one) == ["19", "19"]
}

// A point that Undo and Redo can reach. Points in a row with the same tiles have the same `era`,
// and share a record. The far seed is always laid, and wins with or without the near one.
data Stage { name: Text, has_near_seed: Bool, has_carpet: Bool, era: Int }

test "whatever the order of edits, walks, links and Undo, the record is the best since the room changed" {
  set_time_limit(3m)
  var rng = random.new(each(0..3))
  has_links = each(false, true)
  tab = open_copy()
  lay(tab, [far])
  var stages = [Stage { name: title(tab), has_near_seed: false, has_carpet: false, era: 0 }].list()
  var now = 0, records = Map<Int, Int>(), friends = Map<Int, Int>(), earned = Map<Int, Int>()
  for turn in 1..=30 {
    var next = copy stages[now]
    if has_links and not next.has_carpet and rng.below(3) == 0 {
      count = 1 + rng.below(2)
      tab.visit(gift(record: [far, middle][..count]))
      if count < (friends.get(next.era) else records.get(next.era) else 3) {
        friends[next.era] = count
      }
    }

    match rng.below(11) {
      0 | 1 => {
        draw(tab, if next.has_near_seed { "Sweep" } else { "Birdseed" }, [(near.at.x, near.at.y)])
        next.has_near_seed = not next.has_near_seed
      }
      2 => {
        tab.click("Build")
        build(tab, if next.has_carpet { "Floor" } else { "Carpet" }, [(1, 1)])
        tab.click("Play this room")
        next = Stage { ..next, has_carpet: not next.has_carpet, era: turn }
      }
      3 => {
        next.name = "Room {turn}"
        tab.click("Build")
        tab.type("Name", next.name)
        tab.click("Play this room")
      }
      4..=6 => {
        run_to_end(tab)
        tab.click("Back to the trails")
        laid = if next.has_near_seed { 2 } else { 1 }
        records[next.era] = min(laid, records.get(next.era) else laid)
        if laid <= (friends.get(next.era) else 0) { _ = friends.swap_remove(next.era) }
        is_fewest = laid == records.get(next.era) and not friends.has(next.era)
        earned[next.era] = max(if is_fewest { 3 } else { 2 }, earned.get(next.era) else 0)
      }
      7 | 8 if now > 0 => {
        tab.click("Undo")
        now -= 1
        next = stages[now]
      }
      else => {
        tab.press("ctrl+shift+z")
        now = min(now + 1, stages.size - 1)
        next = stages[now]
      }
    }

    if next != stages[now] {
      now += 1
      stages.truncate(now)
      stages.push(next)
    }

    if turn == 30 {
      tab.reload()
      friends.clear()
    }

    best = friends.get(next.era) else records.get(next.era) else 0
    expect (message(tab) != "") == friends.has(next.era)
    expect title(tab) == next.name
      and supplies(tab)[0] == if next.has_near_seed { "18" } else { "19" }
    expect limit(tab) == [no_limit, one_bait, "…with at most 2 baits"][best]
    expect stars(tab) == (earned.get(next.era) else 0)
  }
}
