import test_tabs { BrowserTab, css, wait }
import ./helpers {
  color, draw, eagle_down, far_text, is_color, lay, lion_fur, open_game, palace_stars, point,
  run_to_end, saved_trails, seed_yellow, supplies,
}
import ./rules/helpers as rules { far }

with test_tabs

// The eagle drags the lion straight at a vase, at 12 mm a step. It breaks that 280 mm short of its
// middle, on step 110, and eats the seed beyond it 200 mm short, on step 125.
fn lured_into_vase() -> BrowserTab {
  tab = open_game()
  draw(tab, "Birdseed", [(4295, 4200)])
  tab
}

fn time(tab: BrowserTab) -> List<Text> { tab.texts(css(".time")) }

test "the replay plays in real time, pauses, and stops at the end" {
  tab = lured_into_vase()
  tab.click("Release the griffin")
  wait(1s)
  tab.click("Pause")
  expect time(tab) == ["1.0 s"]
  wait(1s)
  expect time(tab) == ["1.0 s"]
  tab.click("Play")
  wait(3s)
  expect time(tab) == ["2.1 s"] and tab.is_visible("Play")

  tab.click("Fast")
  tab.click("Play")
  wait(500ms)
  expect time(tab) == ["1.5 s"]
}

test "winding the replay moves the griffin, and breaks and mends the vase" {
  tab = lured_into_vase()
  tab.click("Release the griffin")
  tab.type("Replay", "50")
  expect is_color(color(tab, 3120, 4200), eagle_down) and is_color(color(tab, 1950, 4240), lion_fur)
  expect color(tab, 4200, 4030).a == 255 and tab.count(css(".crash")) == 0
  tab.type("Replay", "111")
  expect tab.count(css(".crash")) == 1
  tab.type("Replay", "108")
  expect tab.count(css(".crash")) == 0
}

test "an eaten bait goes from the floor, and is back when the keeper returns to the trails" {
  tab = open_game()
  draw(tab, "Birdseed", [(3000, 3400)])
  draw(tab, "Birdseed", [(8000, 3200)])
  run_to_end(tab)
  expect not is_color(color(tab, 3000, 3400), seed_yellow)
  tab.click("Back to the trails")
  expect is_color(color(tab, 3000, 3400), seed_yellow) and supplies(tab) == ["18", "20"]
}

test "a press on the board during a replay goes back to the trails, and lays nothing" {
  tab = lured_into_vase()
  tab.click("Release the griffin")
  point(tab, 6000, 3200)
  tab.pointer_down()
  point(tab, 8000, 3200)
  tab.pointer_up()
  expect supplies(tab) == ["19", "20"]
}

test "Space on the board ends a replay when it's let go, and lays nothing until it's pressed again" {
  tab = open_game()
  lay(tab, [far])
  tab.click("Release the griffin")
  point(tab, 6000, 3200)
  tab.focus(css("canvas.action"))
  tab.key_down("space")
  wait(500ms)
  expect tab.is_visible("Pause")
  tab.key_up("space")
  expect tab.is_visible("Release the griffin") and palace_stars(tab) == 0
  expect saved_trails(tab) == far_text
  tab.press("space")
  expect saved_trails(tab) == "{far_text}-s6000x3200"
}

test "on a phone, a swipe over the board scrolls down to the bill, and the replay stays open" {
  tab = lured_into_vase()
  tab.resize(390, 700)
  tab.click("Release the griffin")
  board = css("canvas.action")
  top = tab.bounding_box(board).y
  tab.finger_down(board, 150.0, 300.0)
  tab.finger_move(board, 150.0, 100.0)
  tab.finger_up()
  expect tab.is_visible("Back to the trails") and tab.bounding_box(board).y < top
}

type Touch = tap | swipe(across: F64, down: F64) | pinch | interrupted

test "of all that fingers do on the board, only a tap closes a replay, and none lays bait" {
  tab = lured_into_vase()
  tab.resize(390, 700)
  tab.click("Release the griffin")
  board = css("canvas.action")
  touch = each<Touch>(:tap, :swipe(0.0, 150.0), :swipe(100.0, 0.0), :pinch, :interrupted)
  tab.finger_down(board, 150.0, 200.0)
  match touch {
    :tap => {}
    :swipe(across, down) => tab.finger_move(board, 150.0 + across, 200.0 + down)
    :pinch => {
      tab.finger_down(board, 200.0, 200.0, finger: 2)
      tab.finger_move(board, 300.0, 200.0, finger: 2)
      tab.finger_up(finger: 2)
    }
    :interrupted => tab.cancel_touch()
  }

  if touch != :interrupted { tab.finger_up() }
  expect tab.is_visible("Release the griffin") == (touch == :tap)
  tab.press("escape")
  expect supplies(tab) == ["19", "20"]
}

test "a replay waits while its tab is hidden" {
  tab = lured_into_vase()
  tab.click("Release the griffin")
  wait(600ms)
  tab.hide()
  wait(1m)
  tab.show()
  expect tab.is_visible("Pause") and tab.value("Replay").to_int() is some(30..=45)
}

test "the last attempt's tracks and breakages stay on the floor until the room is left" {
  tab = lured_into_vase()
  expect color(tab, 4200, 4420).a == 0
  run_to_end(tab)
  tab.click("Back to the trails")
  tab.click("Clear")
  expect is_color(color(tab, 4200, 4420), 0xff6b5b) and color(tab, 3700, 4200).a > 0
  tab.click("The Ballroom")
  expect color(tab, 4200, 4420).a == 0 and color(tab, 3700, 4200).a == 0
}

test "a griffin that falls asleep crooked wriggles straight, under its blanket" {
  tab = open_game()
  lay(tab, [far])
  run_to_end(tab)
  expect is_color(color(tab, 6800, 1780), 0x3d4fa3) and color(tab, 7200, 2100).a < 255
}
