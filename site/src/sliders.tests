import random
import test_tabs { BrowserTab, css }
import ./helpers {
  build, gift, is_wall, lay, limit, message, no_limit, offers, on_floor, one_bait, open_copy,
  open_game, point, stars, title, won_with,
}
import ./rules/bait { Bait }
import ./rules/helpers as rules { far, middle, mouse, near }

with test_tabs

const seed_slider = "Supply of seed"
const mice_slider = "Supply of mice"

// What a slider can change. `supply` has the number beside each slider, and then each knob's.
data Shown { supply: List<Text>, baits: List<Bait>, limit: Text, stars: Int }

fn shown(tab: BrowserTab) -> Shown {
  supply = tab.texts(css(".stock strong")) + [tab.value(seed_slider), tab.value(mice_slider)]
  Shown { supply, baits: on_floor(tab), limit: limit(tab), stars: stars(tab) }
}

const as_won = Shown {
  supply: ["20", "20", "20", "20"],
  baits: [far, near, middle],
  limit: "…with at most 3 baits",
  stars: 3,
}

const with_one_seed = Shown {
  supply: ["1", "20", "1", "20"],
  baits: [far],
  limit: no_limit,
  stars: 0,
}

const with_two_seeds = Shown {
  supply: ["2", "20", "2", "20"],
  baits: [far, near],
  limit: no_limit,
  stars: 0,
}

fn build_won_copy(width: Int, height: Int) -> BrowserTab {
  tab = won_with([far, near, middle], is_touch: width < 600)
  tab.resize(width, height)
  tab.click("Build")
  tab
}

fn reload_to_build(tab: BrowserTab) {
  tab.reload()
  tab.click("Build")
}

fn scroll_to_foot(tab: BrowserTab) { tab.scroll_by(css(".room-actions"), 0.0, 2000.0) }

// Where the middle of a supply's knob is, when it's at this count.
fn knob(tab: BrowserTab, slider: Str, count: Int) -> (F64, F64) {
  track = tab.bounding_box(slider)
  (8.0 + (track.width - 16.0) * F64(count) / 40.0, track.height / 2.0)
}

fn touch(tab: BrowserTab, slider: Str, count: Int) {
  (x, y) = knob(tab, slider, count)
  tab.finger_down(slider, x, y)
}

// Swipes from a point of a slider, and expects that to scroll the page.
fn swipe(tab: BrowserTab, slider: Str, from: (F64, F64), across: F64, down: F64) {
  // These are whole pixels of the window, so that nothing can change the swipe's angle.
  before = tab.bounding_box(slider)
  (x, y) = ((before.x + from.0).round(), (before.y + from.1).round())
  tab.finger_down(slider, x - before.x, y - before.y)
  (track, top) = (tab.bounding_box(slider), tab.bounding_box(css(".board")).y)
  tab.finger_move(slider, x + across - track.x, y + down - track.y)
  tab.finger_up()
  expect (tab.bounding_box(css(".board")).y - top) * down > 0.0
}

test "a swipe down from either end of a supply's slider only scrolls" {
  set_time_limit(120s)
  tab = build_won_copy(360, 640)
  for slider in [seed_slider, mice_slider] {
    for count in [1, 39] {
      scroll_to_foot(tab)
      swipe(tab, slider, knob(tab, slider, count), 0.0, 140.0)
      expect shown(tab) == as_won
    }
  }

  reload_to_build(tab)
  expect shown(tab) == as_won
  tab.visit(gift())
  tab.click("Build")
  scroll_to_foot(tab)
  swipe(tab, seed_slider, knob(tab, seed_slider, 1), 0.0, 140.0)
  expect message(tab) == "A friend won this room with 1 bait. Can you match it?"
  expect shown(tab) == Shown { ..as_won, limit: one_bait }
}

test "a tap or a sideways drag sets the supply, as one step of Undo" {
  set_time_limit(120s)
  tab = build_won_copy(360, 640)
  for from in [2, 20] {
    scroll_to_foot(tab)
    touch(tab, seed_slider, from)
    (x, y) = knob(tab, seed_slider, 2)
    if from != 2 { tab.finger_move(seed_slider, x, y) }
    tab.finger_up()
    expect shown(tab) == with_two_seeds
    tab.tap("Undo")
    expect shown(tab) == as_won
  }
}

// Presses a slider's track at the first of these counts, and drags through the rest.
fn hold_slider(tab: BrowserTab, slider: Str, counts: [Int]) {
  for index, count in counts {
    (x, y) = knob(tab, slider, count)
    tab.point_at(slider, x, y)
    if index == 0 { tab.pointer_down() }
  }
}

fn slide(tab: BrowserTab, slider: Str, counts: [Int]) {
  hold_slider(tab, slider, counts)
  tab.pointer_up()
}

test "a drag that ends where the supply began changes nothing, whatever was clicked before" {
  set_time_limit(120s)
  tab = build_won_copy(1920, 950)
  match each("Name", "Mice", "Floor") {
    "Name" => tab.click("Name")
    "Mice" => slide(tab, mice_slider, [20])
    else => build(tab, "Floor", [(8, 8)])
  }

  slide(tab, seed_slider, [1, 20])
  expect shown(tab) == as_won
  reload_to_build(tab)
  expect shown(tab) == as_won
}

test "a drag straight after typing a name is a step of Undo of its own" {
  set_time_limit(120s)
  tab = build_won_copy(1920, 950)
  tab.type("Name", "Attic")
  slide(tab, seed_slider, [1, 2])
  expect shown(tab) == with_two_seeds
  tab.click("Undo")
  expect shown(tab) == as_won and title(tab) == "Attic"
  tab.click("Undo")
  expect shown(tab) == as_won and title(tab) == "Copy of The Long Gallery"
}

// Leaves the focus on one of the workshop's controls, and the room as it is.
fn fidget(tab: BrowserTab, choice: Int) {
  match choice % 5 {
    0 => tab.click("Name")
    1 => tab.type("Name", " ")
    2 => build(tab, "Floor", [(21, 8)])
    3 => for key in ["left", "right"] { tab.press_in(seed_slider, key) }
    else => tab.focus(mice_slider)
  }

  scroll_to_foot(tab)
}

fn any_counts(edit rng: random.Rng) -> List<Int> {
  List.filled_by(1 + rng.below(3), _ => rng.below(41))
}

// A finger drags from the first of these counts through the rest, and stays down.
fn rub(tab: BrowserTab, slider: Str, counts: [Int]) {
  touch(tab, slider, counts[0])

  // A first move that's short doesn't show the browser which way the finger is going.
  for count in [(counts[0] + 20) % 40].list() + counts {
    (x, y) = knob(tab, slider, count)
    tab.finger_move(slider, x, y)
  }
}

test "whatever came before, a drag is one step of Undo, and only where it ends counts" {
  set_time_limit(3m)
  is_finger = each(false, true)
  var rng = random.new(Int(is_finger))
  tab = build_won_copy(360, 640)
  for turn in 0..10 {
    fidget(tab, turn)
    end = [0, 1, 2, 3, 19, 21, 40][rng.below(7)]
    (slider, seed, mice) = if turn < 5 { (seed_slider, end, 20) } else { (mice_slider, 20, end) }
    counts = any_counts(edit rng) + [end]
    if is_finger { rub(tab, slider, counts) } else { hold_slider(tab, slider, counts) }
    if is_finger { tab.finger_up() } else { tab.pointer_up() }
    expect shown(tab) == Shown {
      supply: [seed, mice, seed, mice].map(it => "{it}"),
      baits: as_won.baits[..min(seed, 3)],
      limit: no_limit,
      stars: 0,
    }

    tab.click("Undo")
    expect shown(tab) == as_won
  }
}

type Idle = round_trip | finger_round_trip | straight_swipe | slanted_swipe | interrupted | escaped

// The other tab would forget its friend's record if the room were saved changed, even for a moment.
test "no swipe, and no drag that's undone or called off, changes the room here or in another tab" {
  set_time_limit(3m)
  idle = each(Idle.all)
  var rng = random.new(Int(idle))
  tab = build_won_copy(360, 640)
  tab.type(mice_slider, "7")
  tab.click("Undo")
  other = open_game(address: gift())
  for turn in [0, 1, 2, 4] {
    fidget(tab, turn)
    slider = [seed_slider, mice_slider][rng.below(2)]
    counts = any_counts(edit rng)
    match idle {
      :round_trip => slide(tab, slider, counts + [20])
      :finger_round_trip => {
        rub(tab, slider, counts + [20])
        tab.finger_up()
      }
      :straight_swipe => swipe(tab, slider, knob(tab, slider, counts[0]), 0.0, 140.0)

      // At a hair over 45°, Chromium both scrolls the page and goes on moving the knob.
      :slanted_swipe => swipe(tab, slider, knob(tab, slider, counts[0]), -64.0, 64.02)
      :interrupted => {
        rub(tab, slider, counts)
        tab.cancel_touch()
      }
      :escaped => {
        hold_slider(tab, slider, counts)
        tab.press("escape")
        tab.point_at(slider, 30.0, 5.0)
        tab.pointer_up()
      }
    }

    expect shown(tab) == as_won and tab.is_enabled("Redo") and limit(other) == one_bait
  }

  // The keys still work afterward.
  tab.press_in(seed_slider, "end")
  expect shown(tab).supply == ["40", "20", "40", "20"]
}

test "a swipe from the replay's slider doesn't wind it, and so sets no record" {
  set_time_limit(120s)
  tab = open_copy()
  lay(tab, [far])
  tab.resize(360, 640)
  tab.click("Release the griffin")
  tab.type("Replay", "30")
  for across in [0.0, -64.0] {
    scroll_to_foot(tab)
    track = tab.bounding_box("Replay")
    swipe(tab, "Replay", (track.width - 9.0, track.height / 2.0), across, 64.02)
    expect tab.value("Replay") == "30" and offers(tab).is_empty()
  }

  // One that was playing goes on.
  tab.click("Play")
  scroll_to_foot(tab)
  swipe(tab, "Replay", (150.0, 8.0), 0.0, 64.0)
  tab.click("Pause")
  expect tab.value("Replay").to_int() is some(30..=90)

  // A drag that has shown the end earns its stars, wherever it's let go.
  track = tab.bounding_box("Replay")
  tab.finger_down("Replay", 20.0, track.height / 2.0)
  for x in [track.width, 0.0] { tab.finger_move("Replay", x, track.height / 2.0) }
  tab.finger_up()
  expect tab.value("Replay") == "0" and offers(tab) == ["Share this room", "Share"]
}

test "while the mouse has a slider or the board, a finger on either changes nothing" {
  set_time_limit(120s)
  tab = build_won_copy(1280, 800)
  hold_slider(tab, seed_slider, [1])
  touch(tab, mice_slider, 5)
  tab.finger_up()
  tab.finger_down(css("canvas.action"), 300.0, 300.0)
  tab.finger_up()
  (x, y) = knob(tab, seed_slider, 20)
  tab.point_at(seed_slider, x, y)
  tab.pointer_up()
  expect shown(tab) == as_won

  tab.click("Floor")
  point(tab, 8600, 3400)
  tab.pointer_down()
  touch(tab, seed_slider, 1)
  tab.finger_up()
  tab.pointer_up()
  expect shown(tab) == as_won
}

test "a slider that loses the focus ends its keys' step of Undo, and calls off its drag" {
  set_time_limit(120s)
  tab = build_won_copy(1280, 800)
  for _ in 0..2 {
    tab.press_in(seed_slider, "left")
    tab.focus("Name")
  }

  tab.click("Undo")
  hold_slider(tab, seed_slider, [1])
  tab.focus("Name")
  tab.pointer_up()
  expect shown(tab)
    == Shown { ..as_won, supply: ["19", "20", "19", "20"], limit: no_limit, stars: 0 }
}

test "Undo in the middle of a drag calls off just the drag, and leaves the name that was typed" {
  set_time_limit(120s)
  tab = build_won_copy(1280, 800)
  tab.type("Name", "Attic")
  hold_slider(tab, seed_slider, [1])
  expect shown(tab) == with_one_seed
  tab.press("ctrl+z")
  (x, y) = knob(tab, seed_slider, 2)
  tab.point_at(seed_slider, x, y)
  tab.pointer_up()
  expect shown(tab) == as_won and title(tab) == "Attic"
  tab.click("Undo")
  expect title(tab) == "Copy of The Long Gallery"
}

test "another tab doesn't see a drag, and calls it off by changing the trails" {
  set_time_limit(120s)
  tab = build_won_copy(1280, 800)
  other = open_game()
  hold_slider(tab, seed_slider, [1])
  expect shown(tab) == with_one_seed
  expect on_floor(other) == as_won.baits and limit(other) == as_won.limit and stars(other) == 3
  lay(other, [mouse(1000, 2400)])
  tab.pointer_up()
  for each_tab in [tab, other] {
    expect each_tab.is_visible("…with at most 3 baits (4 laid)") and stars(each_tab) == 3
  }

  expect shown(tab) == as_won and tab.is_disabled("Undo")
}

test "a drag that's let go over the board sets the supply, and paints nothing" {
  set_time_limit(120s)
  tab = build_won_copy(1280, 800)
  hold_slider(tab, seed_slider, [5])
  point(tab, 8600, 3400)
  tab.pointer_up()
  expect shown(tab).supply == ["0", "20", "0", "20"] and not is_wall(tab, 21, 8)
  tab.click("Undo")
  expect shown(tab) == as_won
}
