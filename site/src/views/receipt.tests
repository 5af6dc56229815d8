import test_tabs { BrowserTab, css }
import ../helpers { draw, open_game, run_to_end }

with test_tabs

fn bill(tab: BrowserTab) -> List<Text> { tab.texts(css(".receipt dl > div")) }

fn verdict(tab: BrowserTab) -> List<Text> { tab.texts(css(".verdict h3")) }

test "the bill lists what has been broken so far, and adds it up" {
  tab = open_game()

  // These are on the urn, and then on the Delft vases on either side of the door.
  for place in [(3750, 5000), (4200, 4200), (4200, 2600)] { draw(tab, "Birdseed", [place]) }
  run_to_end(tab)
  expect bill(tab) == ["2 × Delft vase 240", "1 × Greek urn 450", "To pay 690 crowns"]
  expect verdict(tab) == ["It sat down, bored"]

  tab.type("Replay", "100")
  expect bill(tab) == ["1 × Greek urn 450", "To pay 450 crowns"] and verdict(tab).is_empty()
  tab.type("Replay", "0")
  expect bill(tab) == ["To pay 0 crowns"] and tab.is_visible("Nothing broken so far…")
}

test "a careful keeper gets the griffin to bed for nothing" {
  tab = open_game()
  route = [(3400, 3300), (5600, 3200), (6200, 1700), (8200, 1600)]
  draw(tab, "Birdseed", [(2600, 4200)] + route)
  draw(tab, "Toy mice", [(1400, 4200), (2600, 4200)] + route)
  run_to_end(tab)
  expect verdict(tab) == ["Fast asleep"]
  expect bill(tab) == ["To pay 0 crowns"] and tab.is_visible("Nothing was broken.")
}

test "it sulks if it's given nothing, or is pulled both ways" {
  tab = open_game()
  tab.click("Release the griffin")
  expect verdict(tab) == ["It sat down, bored"]

  tab.click("Back to the trails")
  draw(tab, "Birdseed", [(3500, 4200)])
  draw(tab, "Toy mice", [(700, 4200)])
  run_to_end(tab)
  expect verdict(tab) == ["It sat down, in two minds"]
}
