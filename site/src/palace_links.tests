// Links to the palace's ten rooms, which bring only a friend's trails.
import random
import test_tabs { BrowserTab, css }
import ./helpers {
  copied_address, draw, far_link, far_text, lay, nudged_link, open_game, palace_stars, run_to_end,
  saved_trails, shared, stars, supplies,
}
import ./rules/helpers as rules { far }

with test_tabs

test "a friend who opens a link sees the same walk and the same bill" {
  tab = open_game()
  tab.click("The Ming Room")
  draw(tab, "Birdseed", [(8600, 5000)])
  run_to_end(tab)
  tab.click("Share")
  expect copied_address(tab).starts_with("/#ming/s")

  friend = open_game(address: copied_address(tab), browser: "friend")
  friend.press_in("Replay", "end")
  outcome = css("aside > :not(.controls), .controls > :not(.link-notice)")
  expect friend.texts(outcome) == tab.texts(outcome)
  expect friend.texts(css(".time")) == tab.texts(css(".time")) and friend.count(css(".owing")) == 1
}

test "a link earns no stars, and leaves the keeper's own trails to come back to" {
  tab = open_game()
  draw(tab, "Toy mice", [(1000, 2400)])
  tab.visit(far_link)
  tab.press_in("Replay", "end")
  expect stars(tab) == 3 and palace_stars(tab) == 0
  tab.click("Back to the trails")
  expect supplies(tab) == ["19", "20"]
  if each(false, true) { tab.click("Undo") } else { tab.reload() }
  expect supplies(tab) == ["20", "19"]
}

test "after two links in a row, the keeper's own trails are still one Undo away" {
  tab = open_game()
  draw(tab, "Toy mice", [(1000, 2400)])
  tab.visit(far_link)
  tab.visit("/#gallery/s3000x3400-s4000x3200")
  tab.click("Back to the trails")
  expect supplies(tab) == ["18", "20"]
  tab.click("Undo")
  expect supplies(tab) == ["20", "19"]
  tab.reload()
  expect supplies(tab) == ["20", "19"]
}

test "an earlier link earns no stars either, if it's come back to by Undo" {
  tab = open_game()
  tab.visit(far_link)
  tab.click("Back to the trails")
  draw(tab, "Toy mice", [(1000, 2400)])
  tab.visit("/#gallery/s3000x3400-s4000x3200")
  tab.click("Back to the trails")
  for _ in 0..2 { tab.click("Undo") }
  run_to_end(tab)
  expect stars(tab) == 3 and palace_stars(tab) == 0
}

test "a link that's come back to by Undo or Redo isn't saved over the keeper's own trails" {
  tab = open_game()
  draw(tab, "Toy mice", [(1000, 2400)])
  tab.visit(far_link)
  tab.click("Back to the trails")
  for button in each(["Undo", "Redo"], ["Clear", "Undo"]) { tab.click(button) }
  expect supplies(tab) == ["19", "20"]
  tab.reload()
  expect supplies(tab) == ["20", "19"]
}

test "the keeper's own trails are still their own after they've opened a link to them" {
  tab = open_game()
  lay(tab, [far])
  tab.click("Clear")
  tab.visit(far_link)
  for _ in 0..2 { tab.press("ctrl+z") }
  if each(true, false) {
    run_to_end(tab)
    expect palace_stars(tab) == 3
  } else {
    tab.visit("/#gallery/s3000x3400-s4000x3200")
    tab.press("ctrl+z")
    expect supplies(tab) == ["19", "20"]
  }
}

test "a link that's been changed can be released and shared, but isn't saved and earns no stars" {
  tab = nudged_link()
  expect saved_trails(tab) == "m1000x2400"
  expect stars(tab) == 1 and palace_stars(tab) == 0
  expect shared(tab) == "gallery/s8900x1300"
  tab.reload()
  expect supplies(tab) == ["20", "19"]
}

test "a second link leaves the changes to the first one Undo away" {
  tab = nudged_link()
  tab.visit("/#gallery/s3000x3400-s4000x3200")
  tab.press("ctrl+z")
  expect shared(tab) == "gallery/s8900x1300" and saved_trails(tab) == "m1000x2400"
}

test "a link can't add to the supply, or put bait in a wall" {
  tab = open_game(address: "/#banquet/s3000x1000-s4000x1000-s5000x1000-m200x200")
  tab.click("Back to the trails")
  expect supplies(tab) == ["0", "38"]
}

test "a damaged link says so" {
  tab = open_game(address: each("/#attic/s1x1", "/#gallery/s10"))
  expect tab.is_visible("That link is damaged, so its trails can't be shown.")
  expect tab.is_visible("Release the griffin") and tab.address() == "/"
}

// There are so few plans that a link often matches one that the keeper has made, or will make.
table TrailSet | trails: Str             | left: Str {
  bare         | ""                      | "20 20"
  seed         | far_text                | "19 20"
  mouse        | "m7000x1600"            | "20 19"
  both         | "m7000x1600-{far_text}" | "19 19"
}

type Move = lay | clear | link(TrailSet) | keep | put_back | undo | redo | leave_and_return

fn some_move(edit rng: random.Rng) -> Move {
  match rng.below(16) {
    0 | 1 => :lay
    2 => :clear
    3..=5 => :link(TrailSet.all[rng.below(TrailSet.all.size)])
    6..=8 => :undo
    9 | 10 => :redo
    11 | 12 => :keep
    13 | 14 => :put_back
    else => :leave_and_return
  }
}

// Which set is on the floor, going by the supplies that are left.
fn laid_trails(tab: BrowserTab) -> Str {
  left = supplies(tab).join(" ")
  (TrailSet.all.first_where(it => it.left == left)
    else panic("no set of trails leaves {left}")).trails
}

// Whether a walk that reaches the bed is given the stars that it shows, starting from none.
fn earns_stars(tab: BrowserTab) -> Bool {
  tab.store(:local, "two-baits", `{"trails":{"gallery":"` + saved_trails(tab) + `"}}`)
  run_to_end(tab)
  (shown, given) = (stars(tab), palace_stars(tab))
  expect tab.is_visible(css(".link-notice")) == (given == 0)
  tab.click("Back to the trails")
  expect shown > 0 and (given == shown or given == 0)
  given > 0
}

// What's on the floor and what's saved, and whether a friend's link was the step that led there.
data Seen { floor: Text, saved: Text, is_opened_link: Bool = false }

fn Seen.is_mine(self) -> Bool { @floor == @saved }

fn Seen.edited_to(self, floor: Str) -> Seen {
  Seen { floor, saved: if @is_mine() { floor } else { @saved } }
}

// Each move takes a browser most of a second, so there are only a few long runs. More seeds find
// more.
test "whatever the order of links, edits and Undo, only the keeper's own trails are saved or scored" {
  set_time_limit(3m)
  var rng = random.new(each(0..4))
  tab = open_game()

  // The points that Undo and Redo can reach.
  var seen: List<Seen> = [Seen { floor: "", saved: "" }], now = 0
  for _ in 0..50 {
    Seen { floor, saved, is_opened_link } = copy seen[now]
    var next: Seen? = none
    match some_move(edit rng) {
      :lay => {
        lay(tab, [far])
        if laid_trails(tab) != floor { next = seen[now].edited_to(laid_trails(tab)) }
      }
      :clear => if not floor.is_empty() {
        tab.click("Clear")
        next = seen[now].edited_to("")
      }
      :link(sent) => {
        tab.visit("/#gallery/{sent.trails}")
        tab.click("Back to the trails")
        if sent.trails != floor {
          if is_opened_link { now -= 1 }
          next = Seen { floor: sent.trails, saved, is_opened_link: sent.trails != saved }
        }
      }
      :keep => if floor != saved {
        tab.click("Keep these trails")
        next = Seen { floor, saved: floor }
      }
      :put_back => if floor != saved {
        tab.click("Put mine back")
        next = Seen { floor: saved, saved }
      }
      :undo => {
        tab.press("ctrl+z")
        now = max(now - 1, 0)
      }
      :redo => {
        tab.press("ctrl+shift+z")
        now = min(now + 1, seen.size - 1)
      }
      :leave_and_return => {
        for room in ["The Ballroom", "The Long Gallery"] { tab.click(room) }
        seen = [Seen { floor: saved, saved }]
        now = 0
      }
    }

    if next is some(point) {
      now += 1
      seen.truncate(now)
      seen.push(point)
    }

    expect laid_trails(tab) == seen[now].floor and saved_trails(tab) == seen[now].saved
    expect tab.is_visible(css(".link-notice")) == not seen[now].is_mine()
    expect tab.is_visible("Keeping them replaces yours.")
      == not (seen[now].is_mine() or seen[now].saved.is_empty())
    if seen[now].floor.has('s') { expect earns_stars(tab) == seen[now].is_mine() }
  }
}
