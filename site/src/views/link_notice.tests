import test_tabs { css }
import ../helpers {
  draw, far_link, far_text, link_over_my_mouse, notice, nudge_far_seed, nudged_link, open_game,
  palace_stars, run_to_end, saved_trails, shared, supplies,
}

with test_tabs

const from_a_link = "These trails came from a link, aren't saved and earn no stars."
const over_mine = "{from_a_link} Keeping them replaces yours."

test "the notice stays through a link's replay and its changes, until they're dropped" {
  tab = link_over_my_mouse()
  expect notice(tab) == over_mine
  tab.click("Back to the trails")
  nudge_far_seed(tab)
  expect notice(tab) == over_mine
  run_to_end(tab)
  expect notice(tab) == over_mine

  if each(true, false) {
    tab.reload()
  } else {
    for room in ["The Ballroom", "The Long Gallery"] { tab.click(room) }
  }

  expect notice(tab) == "" and shared(tab) == "gallery/m1000x2400"
}

test "Keep ends the replay and saves the trails, which earn stars from the next release on" {
  tab = nudged_link()
  tab.click("Keep these trails")
  expect tab.is_visible("Release the griffin") and notice(tab) == "" and palace_stars(tab) == 0
  run_to_end(tab)
  expect palace_stars(tab) == 1
  tab.reload()
  expect notice(tab) == "" and shared(tab) == "gallery/s8900x1300"
}

test "undoing Keep saves the earlier trails again, and leaves the friend's on the floor" {
  tab = link_over_my_mouse()
  tab.click("Keep these trails")
  expect saved_trails(tab) == far_text
  tab.click("Undo")
  expect supplies(tab) == ["19", "20"] and notice(tab) == over_mine
  expect saved_trails(tab) == "m1000x2400"
  tab.click("Undo")
  expect supplies(tab) == ["20", "19"] and notice(tab) == ""
}

test "a Keep that was undone can't be redone from under another link" {
  tab = link_over_my_mouse()
  for button in ["Keep these trails", "Undo"] { tab.click(button) }
  tab.visit("/#gallery/s3000x3400")
  tab.press("ctrl+shift+z")
  expect saved_trails(tab) == "m1000x2400" and shared(tab) == "gallery/s3000x3400"
}

test "Put mine back is one step of Undo, and ends a replay" {
  tab = link_over_my_mouse()
  for button in ["Back to the trails", "Clear"] { tab.click(button) }
  draw(tab, "Birdseed", [(5000, 3000)])
  expect notice(tab) == over_mine and saved_trails(tab) == "m1000x2400"
  if each(false, true) { tab.click("Release the griffin") }
  tab.click("Put mine back")
  expect supplies(tab) == ["20", "19"] and notice(tab) == ""
  tab.click("Undo")
  expect notice(tab) == over_mine and shared(tab) == "gallery/s5000x3000"
}

test "with no trails of their own, the keeper has nothing to replace, and Clear ends the link" {
  tab = open_game(address: far_link)
  expect notice(tab) == from_a_link
  for button in ["Back to the trails", "Clear"] { tab.click(button) }
  expect notice(tab) == ""
  draw(tab, "Birdseed", [(5000, 3000)])
  tab.reload()
  expect shared(tab) == "gallery/s5000x3000"
}

test "the warning and Put mine back go by what another tab has saved" {
  (one, other) = (open_game(), open_game(address: far_link))
  draw(one, "Toy mice", [(1000, 2400)])
  expect notice(other) == over_mine and notice(one) == ""
  other.click("Put mine back")
  expect shared(other) == "gallery/m1000x2400"
}

test "the handbook says how links work" {
  tab = open_game()
  tab.click("How to play")
  for words in ["stay the friend's", "Keep these trails", "Put mine back"] {
    expect tab.has_text(css("dialog"), words)
  }
}
