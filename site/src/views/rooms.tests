import test_tabs { css, role, wait }
import ../helpers { color, draw, is_color, open_game, supplies }

with test_tabs

test "another room has its own floor and supply, and none of the last one's replay or undo" {
  tab = open_game()
  draw(tab, "Birdseed", [(3500, 4200)])
  tab.click("Release the griffin")
  tab.click("The Banquet Hall")
  expect tab.texts(css("h2")) == ["The Banquet Hall"]
    and tab.texts(css("[aria-current] > :first-child")) == ["8"]
  expect supplies(tab) == ["2", "38"] and tab.is_disabled("Undo")
  expect is_color(color(tab, 2000, 2000, canvas: "palace"), 0x8a5330)
}

test "only the first room starts with its hint showing" {
  tab = open_game()
  expect tab.attribute("Hint", "aria-pressed") == "true"
  tab.click("The Fountain Court")
  expect color(tab, 5400, 1000).a == 0
  tab.click("Hint")
  expect color(tab, 5400, 1000).a > 150
}

test "resting on a door names its room" {
  tab = open_game()
  tab.hover("The Rotunda")
  wait(1s)
  expect tab.texts(role(:tooltip)) == ["The Rotunda"]
}
