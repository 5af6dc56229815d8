import test_tabs { BrowserTab, css }
import ./helpers {
  build, far, gift, limit, message, middle, near, no_limit, on_floor, one_bait, stars, title,
  won_with,
}
import ./rules/bait { Bait }

with test_tabs

const seed_slider = "Supply of seed"
const mice_slider = "Supply of mice"

// What a slider can change. `supply` has the number beside each slider, and then each knob's.
data Shown { supply: List<Text>, baits: List<Bait>, limit: Text, stars: Int }

fn shown(tab: BrowserTab) -> Shown {
  supply = tab.texts(css(".stock strong")) + [tab.value(seed_slider), tab.value(mice_slider)]
  Shown { supply, baits: on_floor(tab), limit: limit(tab), stars: stars(tab) }
}

const as_won = Shown {
  supply: ["20", "20", "20", "20"],
  baits: [far, near, middle],
  limit: "…with at most 3 baits",
  stars: 3,
}

const with_two_seeds = Shown {
  supply: ["2", "20", "2", "20"],
  baits: [far, near],
  limit: no_limit,
  stars: 0,
}

fn build_won_copy(width: Int, height: Int) -> BrowserTab {
  tab = won_with([far, near, middle], is_touch: width < 600)
  tab.resize(width, height)
  tab.click("Build")
  tab
}

fn reload_to_build(tab: BrowserTab) {
  tab.reload()
  tab.click("Build")
}

fn scroll_to_foot(tab: BrowserTab) { tab.scroll_by(css(".goals"), 0.0, 2000.0) }

// Where the middle of a supply's knob is, when it's at this count.
fn knob(tab: BrowserTab, slider: Str, count: Int) -> (F64, F64) {
  track = tab.bounding_box(slider)
  (8.0 + (track.width - 16.0) * F64(count) / 40.0, track.height / 2.0)
}

fn touch(tab: BrowserTab, slider: Str, count: Int) {
  (x, y) = knob(tab, slider, count)
  tab.finger_down(slider, x, y)
}

// Swipes from a point of a slider, and expects that to scroll the page.
fn swipe(tab: BrowserTab, slider: Str, from: (F64, F64), across: F64, down: F64) {
  top = tab.bounding_box(css(".board")).y
  tab.finger_down(slider, from.0, from.1)
  tab.finger_move(slider, from.0 + across, from.1 + down)
  tab.finger_up()
  expect (tab.bounding_box(css(".board")).y - top) * down > 0.0
}

test "a swipe down from either end of a supply's slider only scrolls" {
  set_time_limit(120s)
  tab = build_won_copy(360, 640)
  for slider in [seed_slider, mice_slider] {
    for count in [1, 39] {
      scroll_to_foot(tab)
      swipe(tab, slider, knob(tab, slider, count), 0.0, 140.0)
      expect shown(tab) == as_won
    }
  }

  reload_to_build(tab)
  expect shown(tab) == as_won
  tab.visit(gift())
  tab.click("Build")
  scroll_to_foot(tab)
  swipe(tab, seed_slider, knob(tab, seed_slider, 1), 0.0, 140.0)
  expect message(tab) == "A friend won this room with 1 bait. Can you match it?"
  expect shown(tab) == Shown { ..as_won, limit: one_bait }
}

test "a tap or a sideways drag sets the supply, as one step of Undo" {
  set_time_limit(120s)
  tab = build_won_copy(360, 640)
  for from in [2, 20] {
    scroll_to_foot(tab)
    touch(tab, seed_slider, from)
    (x, y) = knob(tab, seed_slider, 2)
    if from != 2 { tab.finger_move(seed_slider, x, y) }
    tab.finger_up()
    expect shown(tab) == with_two_seeds
    tab.tap("Undo")
    expect shown(tab) == as_won
  }
}

// Presses a slider's track at the first of these counts, and drags through the rest.
fn hold(tab: BrowserTab, slider: Str, counts: [Int]) {
  for index, count in counts {
    (x, y) = knob(tab, slider, count)
    tab.point_at(slider, x, y)
    if index == 0 { tab.pointer_down() }
  }
}

fn slide(tab: BrowserTab, slider: Str, counts: [Int]) {
  hold(tab, slider, counts)
  tab.pointer_up()
}

test "a drag that ends where the supply began changes nothing, whatever was clicked before" {
  set_time_limit(120s)
  tab = build_won_copy(1920, 950)
  match each("Name", "Mice", "Floor") {
    "Name" => tab.click("Name")
    "Mice" => slide(tab, mice_slider, [20])
    else => build(tab, "Floor", [(8, 8)])
  }

  slide(tab, seed_slider, [1, 20])
  expect shown(tab) == as_won
  reload_to_build(tab)
  expect shown(tab) == as_won
}

test "a drag straight after typing a name is a step of Undo of its own" {
  set_time_limit(120s)
  tab = build_won_copy(1920, 950)
  tab.type("Name", "Attic")
  slide(tab, seed_slider, [1, 2])
  expect shown(tab) == with_two_seeds
  tab.click("Undo")
  expect shown(tab) == as_won and title(tab) == "Attic"
  tab.click("Undo")
  expect shown(tab) == as_won and title(tab) == "Copy of The Long Gallery"
}
