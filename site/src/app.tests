import test_tabs { css, wait }
import ./helpers { color, draw, eagle_down, is_color, lion_fur, open_game, seed_yellow }

with test_tabs

test "the first room is drawn, with its walls, its pool and its bed where the map has them" {
  tab = open_game()
  expect tab.texts(css("h2")) == ["The Long Gallery"]
  expect color(tab, 4600, 1000, canvas: "palace").r > 200
  expect color(tab, 4600, 3000, canvas: "palace").r < 120
  expect is_color(color(tab, 6400, 5200, canvas: "palace"), 0x45a9c9)
  expect is_color(color(tab, 7000, 1350, canvas: "palace"), 0xb63558)
}

test "the griffin starts with the eagle in front, and the vases stand in their places" {
  tab = open_game()
  expect is_color(color(tab, 2520, 4200), eagle_down)
  expect is_color(color(tab, 1350, 4240), lion_fur)
  expect color(tab, 4200, 2600).a == 255 and color(tab, 4200, 3000).a == 0
}

test "on a phone the palace is turned to fit, and bait lands under the finger" {
  tab = open_game()
  tab.resize(390, 800)
  expect not tab.overflows_horizontally(css("html"))

  // The door in the middle wall is at (4600, 3200), and the wall above it is now to its right.
  board = css("canvas.action")
  scale = tab.bounding_box(board).height / 9600.0
  (x, y) = (2800.0 * scale, 4600.0 * scale)
  tab.finger_down(board, x, y)
  tab.finger_up()
  wait(200ms)
  expect is_color(tab.color_at(board, x, y), seed_yellow)
  expect tab.color_at(css("canvas.palace"), 5000.0 * scale, y).r > 200

  tab.click("Release the griffin")
  expect not tab.overflows_horizontally(css("html"))
}

test "the arrow keys follow the screen when the palace is turned" {
  tab = open_game()
  tab.resize(390, 800)
  tab.focus(css("canvas.action"))
  for key in ["down", "down", "down", "right", "space"] { tab.press(key) }
  tab.resize(1280, 800)
  expect is_color(color(tab, 3200, 4000), seed_yellow)
}

test "on a phone the outcome comes into view when the replay ends" {
  tab = open_game()
  tab.resize(390, 700)
  tab.click("Release the griffin")
  wait(2s)
  verdict = tab.bounding_box(css(".verdict"))
  expect verdict.y + verdict.height <= 701.0
}

test "on a phone that's on its side, the replay can be wound, and the board is clear of the bill" {
  tab = open_game()
  tab.click("Release the griffin")
  tab.resize(667, 375)
  expect tab.bounding_box("Replay").width >= 100.0 and tab.bounding_box(css(".board")).width > 350.0
  tab.resize(568, 320)
  expect not tab.bounding_box(css(".board")).overlaps(tab.bounding_box(css(".receipt")))
}

test "at any size of window, the controls are clear of each other, and the slider has room" {
  set_time_limit(120s)
  tab = open_game()
  is_watching = each(false, true)
  if is_watching { tab.click("Release the griffin") }
  for width in [320, 390, 500, 568, 600, 667, 720, 844, 1024, 1280] {
    for height in [320, 390, 480, 560, 700, 1024] {
      tab.resize(width, height)
      expect not tab.overflows_horizontally(css("html"))
      if is_watching { expect tab.bounding_box("Replay").width >= 100.0 }

      // On a tall screen, `.controls` is meant to float over the rest.
      boxes = tab.bounding_boxes(css(".board, .under-board button, hgroup, .receipt, .goals"))
      for i, box in boxes { expect not boxes[..i].any(other => other.overlaps(box)) }
    }
  }
}

test "the sound can be turned off, and stays off" {
  tab = open_game()
  expect tab.attribute("Sound", "aria-pressed") == "true"
  tab.click("Sound")
  tab.reload()
  expect tab.attribute("Sound", "aria-pressed") == "false"
}

test "no run of clicks and keys makes the page panic" {
  set_time_limit(120s)
  tab = open_game()
  draw(tab, "Birdseed", [(2600, 4200), (4200, 2700)])
  tab.run_random_steps(60)
}
