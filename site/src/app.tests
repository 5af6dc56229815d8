import test_tabs { BrowserTab, becomes_true, css, wait }
import ./helpers {
  WindowSize, color, draw, eagle_down, far_link, gift, is_color, is_wall, is_within, limit,
  lion_fur, make_room, no_limit, on_board, open_game, palace_stars, run_to_end, saved_trails,
  seed_yellow, stars,
}
import ./levels { levels }
import ./rules/helpers as rules { far, near, nudged }

with test_tabs

test "the first room is drawn, with its walls, its pool and its bed where the map has them" {
  tab = open_game()
  expect tab.texts(css("h2")) == ["The Long Gallery"]
  expect color(tab, 4600, 1000, canvas: "palace").r > 200
  expect color(tab, 4600, 3000, canvas: "palace").r < 120
  expect is_color(color(tab, 6400, 5200, canvas: "palace"), 0x45a9c9)
  expect is_color(color(tab, 7000, 1350, canvas: "palace"), 0xb63558)
}

test "the griffin starts with the eagle in front, and the vases stand in their places" {
  tab = open_game()
  expect is_color(color(tab, 2520, 4200), eagle_down)
  expect is_color(color(tab, 1350, 4240), lion_fur)
  expect color(tab, 4200, 2600).a == 255 and color(tab, 4200, 3000).a == 0
}

test "README's example wins the first room, as it says" {
  tab = open_game()
  for chalk in levels[0].hint.lines {
    tool = if chalk.food == :seed { "Birdseed" } else { "Toy mice" }
    draw(tab, tool, chalk.points.map(it => (it.x, it.y)))
  }

  run_to_end(tab)
  expect tab.is_visible("Fast asleep") and palace_stars(tab) == 2
  tab.visit(far_link)
  tab.press_in("Replay", "end")
  expect stars(tab) == 3
}

// Drags a finger through these places in the palace. One place makes a tap.
fn draw_by_finger(tab: BrowserTab, places: [(Int, Int)]) {
  board = css("canvas.action")
  for index, (x, y) in places {
    (across, down) = on_board(tab, x, y)
    if index == 0 {
      tab.finger_down(board, across, down)
    } else {
      tab.finger_move(board, across, down)
    }
  }

  tab.finger_up()
}

test "on a phone the palace is turned to fit, and bait lands under the finger" {
  tab = open_game()
  tab.resize(390, 800)
  expect not tab.overflows_horizontally(css("html"))

  board = tab.bounding_box(css(".board"))
  expect board.height > board.width

  // This is the door in the middle wall, and the wall above it is now to its right.
  draw_by_finger(tab, [(4600, 3200)])
  expect is_color(color(tab, 4600, 3200), seed_yellow)
  expect color(tab, 4600, 1000, canvas: "palace").r > 200

  tab.click("Release the griffin")
  expect not tab.overflows_horizontally(css("html"))
}

const phones = [(360, 640), (430, 640), (375, 667), (412, 780), (360, 932), (430, 932)]

// The board and its controls are wholly in view, and nothing is over any of them.
fn expect_playable(tab: BrowserTab, phone: WindowSize, tools: Int) {
  expect tab.bounding_box(css(".board")).height >= 380.0
  expect tab.count(css(".tools button")) == tools
  needed = tab.bounding_boxes(css(".board, .controls button, .link-notice p, .challenge"))
  for i, box in needed {
    expect is_within(box, phone) and not needed[..i].any(it => it.overlaps(box))
  }

  others = tab.bounding_boxes(
    css(".page > header, .controls, .under-board, hgroup, .toast, [role=tooltip]")
  )
  expect not others.any(it => it.overlaps(needed[0]))
}

test "on an upright phone, one drag lays seed from the beak to the pillow, with no scrolling" {
  phone = each((390, 664), (360, 640))
  tab = open_game(is_touch: true, window: phone)
  expect_playable(tab, phone, tools: 4)

  draw_by_finger(tab, [(2600, 4200), (8200, 1600)])

  // The last seed is on the pillow, too near the end of the drag for another to be laid there.
  expect saved_trails(tab).starts_with("s3108x3964-") and saved_trails(tab).ends_with("-s8188x1606")

  tab.visit(far_link)
  expect_playable(tab, phone, tools: 0)
}

// The page scrolls down to the outcome when a replay ends.
fn watch_to_the_end(tab: BrowserTab, phone: WindowSize) {
  tab.click("Fast")
  expect becomes_true(10s, () => tab.is_visible("Play"))
  expect not is_within(tab.bounding_box(css(".board")), phone)
}

test "on any upright phone, however the keeper comes to the board, all of it is in reach" {
  set_time_limit(120s)
  phone = each(phones)
  tab = open_game(is_touch: true, window: phone)
  for level in levels {
    tab.tap(level.title)
    expect_playable(tab, phone, tools: 4)
  }

  // The notice is longest when there are trails to replace.
  tab.store(:local, "two-baits", `{"trails":{"gallery":"m1000x2400"}}`)
  for way_out in ["Next room", "link", "reload", "Back to the trails", "Put mine back"] {
    tab.visit(far_link)
    expect_playable(tab, phone, tools: 0)
    watch_to_the_end(tab, phone)
    expect is_within(tab.bounding_box(css(".link-notice")), phone)
    match way_out {
      "link" => tab.visit("/#gallery/s3000x3400")
      "reload" => tab.reload()
      else => tab.tap(way_out)
    }

    expect_playable(tab, phone, tools: if way_out == "link" { 0 } else { 4 })
  }
}

test "on any upright phone, a friend's room and the workshop are all in reach" {
  set_time_limit(3m)
  phone = each(phones)
  tab = open_game(is_touch: true, window: phone)
  tab.visit(gift())
  expect_playable(tab, phone, tools: 4)

  // The notice is longest when there are trails to replace.
  tab.finger_down(css("canvas.action"), 100.0, 60.0)
  tab.finger_up()
  tab.visit(gift(trails: [far]))
  expect tab.is_visible("Keeping them replaces yours.")
  expect_playable(tab, phone, tools: 0)
  for button in [
    "Back to the trails", "Keep this room", "Build", "Play this room", "Put mine back",
  ] {
    tab.tap(button)
    expect_playable(tab, phone, tools: if button == "Build" { 0 } else { 4 })
  }

  make_room(tab, "An empty room")
  expect_playable(tab, phone, tools: 0)
  expect tab.count(css(".palette button")) == 16 and not tab.overflows_horizontally(css("html"))
}

test "on any upright phone, a friend's record is in view with the board, and whatever else is due" {
  set_time_limit(3m)
  phone = each(phones)
  tab = open_game(is_touch: true, window: phone)
  make_room(tab, "A copy of this room")

  // On one phone this button comes up under the menu's item, and a quick tap is a double press.
  wait(500ms)
  tab.tap("Play this room")
  for bait in [far, near] { draw_by_finger(tab, [(bait.at.x, bait.at.y)]) }
  run_to_end(tab)
  expect limit(tab) == "…with at most 2 baits"
  tab.visit(gift())
  expect_playable(tab, phone, tools: 4)
  tab.visit(gift(trails: [nudged]))
  expect tab.is_visible("Keeping them replaces yours.")
  expect_playable(tab, phone, tools: 0)
  for button in ["Back to the trails", "Build", "Play this room", "Put mine back", "Build"] {
    tab.tap(button)
    expect tab.is_visible("A friend won this room with 1 bait. Can you match it?")
    expect_playable(tab, phone, tools: if button == "Build" { 0 } else { 4 })
  }

  // The stroke that drops their record doesn't move the board from under the finger.
  board = tab.bounding_box(css(".board"))
  tab.finger_down(css("canvas.action"), board.width / 2.0, board.height / 4.0)
  expect limit(tab) == no_limit and tab.bounding_box(css(".board")) == board
  tab.finger_up()
  expect tab.count(css(".challenge")) == 0
}

test "on a phone, a finger paints the tiles that it crosses, and the arrows follow the screen" {
  tab = open_game(is_touch: true, window: (390, 664))
  make_room(tab, "An empty room")
  draw_by_finger(tab, [(4600, 600), (4600, 1400)])
  tab.tap("Griffin")
  tab.press_in(css("canvas.action"), "shift+right")
  expect tab.attribute("Face north", "aria-pressed") == "true"
  tab.resize(1280, 800)
  expect [1, 2, 3, 4].map(row => is_wall(tab, 11, row)) == [true, true, true, false]
}

test "the arrow keys follow the screen when the palace is turned" {
  tab = open_game()
  tab.resize(390, 800)
  tab.focus(css("canvas.action"))
  for key in ["down", "down", "down", "right", "space"] { tab.press(key) }
  tab.resize(1280, 800)
  expect is_color(color(tab, 3200, 4000), seed_yellow)
}

test "on a phone the outcome comes into view when the replay ends" {
  tab = open_game()
  tab.resize(390, 700)
  tab.click("Release the griffin")
  wait(2s)
  verdict = tab.bounding_box(css(".verdict"))
  expect verdict.y + verdict.height <= 701.0
}

test "on a phone that's on its side, the replay can be wound, and the board is clear of the bill" {
  tab = open_game()
  tab.click("Release the griffin")
  tab.resize(667, 375)
  expect tab.bounding_box("Replay").width >= 100.0 and tab.bounding_box(css(".board")).width > 350.0
  tab.resize(568, 320)
  expect not tab.bounding_box(css(".board")).overlaps(tab.bounding_box(css(".receipt")))
}

test "at any size of window, the controls are clear of each other, and the slider has room" {
  set_time_limit(120s)
  tab = open_game()
  (is_watching, is_link) = (each(false, true), each(false, true))
  if is_link { tab.visit(far_link) }
  if is_watching != is_link { tab.press("r") }
  for width in [320, 390, 500, 568, 600, 667, 720, 844, 1024, 1280] {
    for height in [320, 390, 480, 560, 700, 1024] {
      tab.resize(width, height)
      expect not tab.overflows_horizontally(css("html"))
      if is_watching { expect tab.bounding_box("Replay").width >= 100.0 }

      // On a tall screen, `.controls` is meant to float over the rest.
      boxes = tab.bounding_boxes(css(".board, .under-board button, hgroup, .receipt, .goals"))
      for i, box in boxes { expect not boxes[..i].any(other => other.overlaps(box)) }
    }
  }
}

test "at any size of window, a made room's controls are clear of each other" {
  set_time_limit(120s)
  tab = open_game(address: gift(trails: [far]))
  tab.press("r")
  for button in ["Keep this room", "Build"][..each(0..=2)] { tab.click(button) }
  for width in [320, 390, 568, 667, 844, 1280] {
    for height in [320, 480, 700, 1024] {
      tab.resize(width, height)
      expect not tab.overflows_horizontally(css("html"))
      expect not tab.overflows_horizontally(css(".controls"))
      boxes = tab.bounding_boxes(css(".board, hgroup, .settings, .goals, .room-actions > *"))
      for i, box in boxes { expect not boxes[..i].any(other => other.overlaps(box)) }
    }
  }
}

test "the sound can be turned off, and stays off" {
  tab = open_game()
  expect tab.attribute("Sound", "aria-pressed") == "true"
  tab.click("Sound")
  tab.reload()
  expect tab.attribute("Sound", "aria-pressed") == "false"
}

test "no run of clicks and keys makes the page panic" {
  set_time_limit(120s)
  tab = open_game()
  draw(tab, "Birdseed", [(2600, 4200), (4200, 2700)])
  tab.run_random_steps(60)
}

test "no run of clicks and keys makes the workshop panic" {
  set_time_limit(120s)
  tab = open_game(address: gift(trails: [far]))
  for button in ["Keep this room", "Build", "Griffin"] { tab.click(button) }
  tab.run_random_steps(60)
}
