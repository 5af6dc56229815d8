import test_tabs { BrowserTab, css }
import ../helpers {
  color, draw, is_color, mouse_pink, on_board, open_game, point, saved_trails, seed_yellow,
  supplies,
}

with test_tabs

test "each bait is drawn where it was laid, and comes out of its own supply" {
  tab = open_game()
  draw(tab, "Birdseed", [(1000, 2400), (2500, 2400)])
  draw(tab, "Toy mice", [(6000, 3600)])
  expect supplies(tab) == ["16", "19"]
  expect tab.count(css(".sack-seed .used")) == 4
  for x in [1000, 1560, 2120, 2500] { expect is_color(color(tab, x, 2400), seed_yellow) }
  expect is_color(color(tab, 5970, 3610), mouse_pink)
}

test "a ring marks the nearest bait that a half can see" {
  tab = open_game()
  draw(tab, "Birdseed", [(5200, 4800)])
  expect color(tab, 5390, 4800).a == 0
  draw(tab, "Birdseed", [(3600, 1400)])
  expect color(tab, 3790, 1400).a > 100 and color(tab, 5390, 4800).a == 0
  draw(tab, "Birdseed", [(3400, 3400)])
  expect color(tab, 3590, 3400).a > 100 and color(tab, 3790, 1400).a == 0
}

test "the page says why bait can't be laid" {
  tab = open_game()
  draw(tab, "Birdseed", [(4600, 1000)])
  expect tab.is_visible("Bait has to go on open floor.") and tab.is_disabled("Undo")
  draw(tab, "Toy mice", [(600, 3200), (9000, 3200), (9000, 600), (5200, 600)])
  expect tab.is_visible("That's all the mice. Sweep some up to use them again.")
  expect supplies(tab) == ["20", "0"]
}

test "a move, a sweep and a clear can each be undone and redone" {
  tab = open_game()
  draw(tab, "Birdseed", [(1000, 2400), (2120, 2400)])
  draw(tab, "Move", [(1000, 2400), (6000, 3600)])
  expect is_color(color(tab, 6000, 3600), seed_yellow) and color(tab, 1000, 2400).a == 0
  draw(tab, "Sweep", [(6000, 3600)])
  expect supplies(tab) == ["18", "20"]
  tab.click("Clear")
  expect supplies(tab) == ["20", "20"] and tab.is_disabled("Clear")

  for _ in 0..3 { tab.click("Undo") }
  expect supplies(tab) == ["17", "20"] and is_color(color(tab, 1000, 2400), seed_yellow)
  for _ in 0..2 { tab.click("Redo") }
  expect supplies(tab) == ["18", "20"]
}

test "a click with Move changes nothing, and a drag shifts the bait as far as the hand goes" {
  tab = open_game()
  draw(tab, "Birdseed", [(5000, 3000)])
  draw(tab, "Move", [(5150, 3100)])
  expect saved_trails(tab) == "s5000x3000"
  tab.click("Undo")
  expect supplies(tab) == ["20", "20"]
  tab.click("Redo")
  draw(tab, "Move", [(5150, 3100), (5550, 3100)])
  expect saved_trails(tab) == "s5400x3000"
}

test "the keys move a bait in the same way" {
  tab = open_game()
  draw(tab, "Birdseed", [(5000, 3000)])
  tab.click("Move")
  point(tab, 5150, 3100)
  tab.focus(css("canvas.action"))
  tab.press("space")
  expect saved_trails(tab) == "s5000x3000"
  tab.key_down("space")
  for key in ["right", "right", "shift+down"] { tab.press(key) }
  tab.key_up("space")
  expect saved_trails(tab) == "s5400x3050"
}

test "a drag may leave the board, and still ends when the button is let go" {
  tab = open_game()
  draw(tab, "Birdseed", [(8400, 3200), (10400, 3200)])
  point(tab, 6000, 3200)
  expect supplies(tab) == ["18", "20"]
}

test "a second finger is ignored, and an interrupted touch lays nothing" {
  tab = open_game()
  board = css("canvas.action")
  ((x, y), (far_x, far_y)) = (on_board(tab, 1000, 2400), on_board(tab, 2300, 2400))
  tab.finger_down(board, x, y)
  tab.finger_down(board, far_x, far_y + 100.0, finger: 2)
  tab.finger_up(finger: 2)
  expect supplies(tab) == ["19", "20"]
  tab.finger_move(board, far_x, far_y)
  expect supplies(tab) == ["17", "20"]
  tab.cancel_touch()
  expect supplies(tab) == ["20", "20"] and tab.is_disabled("Undo")
}

test "a palm that's put down and rejected doesn't take back the trail that's being drawn" {
  tab = open_game()
  point(tab, 6000, 3200)
  tab.pointer_down()
  point(tab, 7500, 3200)
  tab.finger_down(css("canvas.action"), 100.0, 300.0)
  tab.cancel_touch()
  tab.pointer_up()
  expect supplies(tab) == ["16", "20"]
}

test "a nudge of the mouse doesn't take back a trail that's being drawn with the keys" {
  tab = open_game()
  point(tab, 6000, 3200)
  tab.focus(css("canvas.action"))
  tab.key_down("space")
  for _ in 0..6 { tab.press("right") }
  tab.hover("Hint")
  tab.key_up("space")
  expect supplies(tab) == ["17", "20"]
}

type Device = mouse | finger | keys

// Presses at the left end of a line, or where the keys' hand is, and starts to drag to the right.
fn begin_stroke(tab: BrowserTab, device: Device, y: Int) {
  board = css("canvas.action")
  (across, down) = on_board(tab, 2600, y)
  match device {
    :mouse => {
      point(tab, 2600, y)
      tab.pointer_down()
    }
    :finger => tab.finger_down(board, across, down)
    :keys => tab.key_down("space")
  }

  drag_to(tab, device, 3200, y)
}

// The keys can only go on from where they are, by 60 cm.
fn drag_to(tab: BrowserTab, device: Device, x: Int, y: Int) {
  (across, down) = on_board(tab, x, y)
  match device {
    :mouse => point(tab, x, y)
    :finger => tab.finger_move(css("canvas.action"), across, down)
    :keys => for _ in 0..3 { tab.press("right") }
  }
}

fn let_go(tab: BrowserTab, device: Device) {
  match device {
    :mouse => tab.pointer_up()
    :finger => tab.finger_up()
    :keys => tab.key_up("space")
  }
}

test "a stroke lays the same trail, whatever any other device does in the middle of it" {
  tab = open_game()
  tab.focus(css("canvas.action"))
  drawer = each(Device.all)
  other = each(Device.all.filter(it => it != drawer))
  begin_stroke(tab, drawer, 4200)

  begin_stroke(tab, other, 2400)
  drag_to(tab, drawer, 3800, 4200)

  // It may end as it should, or else be cancelled or leave the board.
  is_abrupt = each(false, true)
  if is_abrupt and other == :finger { tab.cancel_touch() } else { let_go(tab, other) }
  if is_abrupt and other == :mouse { tab.hover("Hint") }

  let_go(tab, drawer)
  expect saved_trails(tab) == "s3160x4200-s3720x4200"
}
