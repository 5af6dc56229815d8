// What the page's tests share, by subject. rules/helpers.tests has the sample baits and rooms.
import json { Json }
import math { tau }
import test_tabs { BoundingBox, BrowserTab, TestColor, css, open_blank_tab, wait }
import ./my_rooms { SavedRoom }
import ./rules/bait { Bait, Food }
import ./rules/helpers as rules {
  cell, far, gallery_copy, middle, mouse, near, nudged, seed, stance,
}
import ./rules/layout { Layout }
import ./rules/made_room { MadeRoom, Name }
import ./rules/plan { Plan }
import ./rules/room { Supply }
import ./rules/room_link

// ---- Opening the game

pub type WindowSize = (Int, Int)

// Opens the page with few frames a second, which makes a long replay quick to test.
pub fn open_game(
  address: Str = "/",
  browser: Str = "tab",
  is_touch: Bool = false,
  window: WindowSize? = none,
) -> BrowserTab {
  tab = open_blank_tab(browser: browser)
  if is_touch { tab.add_touch_screen() }
  if window is some((width, height)) { tab.resize(width, height) }
  tab.set_frame_rate(10)
  tab.visit(address)
  tab
}

pub fn is_within(box: BoundingBox, window: WindowSize) -> Bool {
  0.0 <= box.x <= F64(window.0) - box.width and 0.0 <= box.y <= F64(window.1) - box.height
}

// ---- Pointing and drawing on the board

// A place in the palace, in millimeters, as pixels on the board, which a phone turns.
pub fn on_board(tab: BrowserTab, x: Int, y: Int) -> (F64, F64) {
  board = tab.bounding_box(css("canvas.action"))
  scale = max(board.width, board.height) / 9600.0
  (across, down) = if board.height > board.width { (6000 - y, x) } else { (x, y) }
  (F64(across) * scale, F64(down) * scale)
}

pub fn point(tab: BrowserTab, x: Int, y: Int) {
  (across, down) = on_board(tab, x, y)
  tab.point_at(css("canvas.action"), across, down)
}

// Picks a tool, and drags it through these places. One place makes a click.
pub fn draw(tab: BrowserTab, tool: Str, places: [(Int, Int)]) {
  tab.click(tool)
  point(tab, places[0].0, places[0].1)
  tab.pointer_down()
  for (x, y) in places[1..] { point(tab, x, y) }
  tab.pointer_up()
}

pub fn lay(tab: BrowserTab, baits: [Bait]) {
  for bait in baits {
    draw(tab, if bait.food == :seed { "Birdseed" } else { "Toy mice" }, [(bait.at.x, bait.at.y)])
  }
}

pub fn nudge_far_seed(tab: BrowserTab) {
  draw(tab, "Move", [far, nudged].map(it => (it.at.x, it.at.y)))
}

// Drags a tool of the workshop through the middles of these tiles.
pub fn build(tab: BrowserTab, tool: Str, cells: [(Int, Int)]) {
  draw(tab, tool, cells.map(((column, row)) => (400 * column + 200, 400 * row + 200)))
}

// ---- What's drawn on the board

// What's drawn at a place in the palace, on the canvas that has this class.
pub fn color(tab: BrowserTab, x: Int, y: Int, canvas: Str = "action") -> TestColor {
  wait(110ms)
  (across, down) = on_board(tab, x, y)
  tab.color_at(css("canvas.{canvas}"), across, down)
}

pub fn color_under(tab: BrowserTab, bait: Bait) -> TestColor { color(tab, bait.at.x, bait.at.y) }

// What's drawn at these distances, in millimeters, from a bait's place.
pub fn colors_round(tab: BrowserTab, bait: Bait, offsets: [(F64, F64)]) -> List<TestColor> {
  wait(110ms)
  offsets.map(((x, y)) => {
    (across, down) = on_board(tab, bait.at.x + x.to_int_clamped(), bait.at.y + y.to_int_clamped())
    tab.color_at(css("canvas.action"), across, down)
  })
}

pub const lion_fur = 0xe3a24c
pub const eagle_down = 0xfffaf0
pub const seed_yellow = 0xffd84d
pub const mouse_pink = 0xff9ecb

pub fn is_color(found: TestColor, hex: Int) -> Bool {
  (found.r, found.g, found.b, found.a) == (hex >> 16, (hex >> 8) & 0xff, hex & 0xff, 255)
}

// Whether it's nearer to this food's yellow or pink than to the other's.
pub fn is_tint_of(food: Food, found: TestColor) -> Bool {
  is_yellow = found.g - found.b > 45
  found.a > 200
    and found.r > 150
    and if food == :seed { is_yellow } else { not is_yellow and found.r - found.g > 45 }
}

pub fn is_wall(tab: BrowserTab, column: Int, row: Int) -> Bool {
  color(tab, 400 * column + 200, 400 * row + 200, canvas: "palace").r > 200
}

// Which of the three sample seeds are drawn on the floor.
pub fn on_floor(tab: BrowserTab) -> List<Bait> {
  [far, near, middle].filter(it => is_color(color_under(tab, it), seed_yellow))
}

// Whether Hint marks this bait's place. A mark is plain if its kind's color shows on most sides of
// its spot, further out than a bait goes.
pub fn is_marked(tab: BrowserTab, bait: Bait) -> Bool {
  ring = List.filled_by(8, i => F64(i) * tau / 8.0).map(it => (265.0 * it.cos(), 265.0 * it.sin()))
  colors_round(tab, bait, ring).count(it => is_tint_of(bait.food, it)) >= 3
}

// Which of the three sample seeds are marked. A bait would cover a mark's cross, so this clears the
// floor for a moment, and sees that there's a cross just where there's a mark.
pub fn marked_seeds(tab: BrowserTab) -> List<Bait> {
  has_baits = not tab.is_disabled("Clear")
  if has_baits { tab.click("Clear") }
  found = [far, near, middle].filter(it => is_marked(tab, it))
  expect [far, near, middle].filter(it => color_under(tab, it).a > 150) == found
  if has_baits { tab.click("Undo") }
  found
}

// ---- What the page says

pub fn title(tab: BrowserTab) -> Text { tab.texts(css("aside h2")).join("") }

// The seed and the mice that the page says are left.
pub fn supplies(tab: BrowserTab) -> List<Text> { tab.texts(css(".sack .left strong")) }

// The stars of this walk during a replay, and otherwise the room's best.
pub fn stars(tab: BrowserTab) -> Int { tab.count(css(".goals .won")) }

// The stars on the doors of the palace's ten rooms.
pub fn palace_stars(tab: BrowserTab) -> Int { tab.count(css("nav .won")) }

// What the page says that the third star takes.
pub fn limit(tab: BrowserTab) -> Text { tab.texts(css(".goals li"))[2].cut_text(" (").0 }

pub const no_limit = "…with the fewest baits yet"
pub const one_bait = "…with at most 1 bait"

pub fn notice(tab: BrowserTab) -> Text { tab.texts(css(".link-notice p")).join("") }

// What the page says of a friend's record.
pub fn message(tab: BrowserTab) -> Text { tab.texts(css(".challenge")).join("") }

// Which of the two ways to share are offered.
pub fn offers(tab: BrowserTab) -> List<Str> {
  ["Share this room", "Share"].filter(it => tab.is_visible(it))
}

// ---- Walks

// Releases the griffin, and winds the replay on to its end.
pub fn run_to_end(tab: BrowserTab) {
  tab.click("Release the griffin")
  tab.press_in("Replay", "end")
}

// Returns this walk's stars.
pub fn walk(tab: BrowserTab) -> Int {
  run_to_end(tab)
  earned = stars(tab)
  tab.click("Back to the trails")
  earned
}

pub fn win_with_far_seed(tab: BrowserTab) {
  lay(tab, [far])
  run_to_end(tab)
}

// ---- Made rooms

pub fn make_room(tab: BrowserTab, choice: Str) {
  tab.click("Make a room")
  tab.click(choice)
}

// The workshop, on a copy of the Long Gallery in a fresh browser.
pub fn build_copy() -> BrowserTab {
  tab = open_game()
  make_room(tab, "A copy of this room")
  tab
}

pub fn open_copy() -> BrowserTab {
  tab = build_copy()
  tab.click("Play this room")
  tab
}

pub fn won_with(
  baits: [Bait],
  browser: Str = "tab",
  room: Str = "A copy of this room",
  is_touch: Bool = false,
) -> BrowserTab {
  tab = open_game(browser: browser, is_touch: is_touch)
  make_room(tab, room)
  tab.click("Play this room")
  lay(tab, baits)
  expect walk(tab) == 3
  tab
}

// The name and the stars of each of the keeper's rooms.
pub fn listed(tab: BrowserTab) -> List<Text> {
  tab.click("My rooms")
  names = tab.texts(css("dialog li strong"))
  found = List.filled_by(
    names.size,
    i => "{names[i]}: {tab.count(css("dialog li:nth-child({i + 1}) .won"))}",
  )
  tab.click("Close")
  found
}

pub fn open_listed(tab: BrowserTab, position: Int) {
  tab.click("My rooms")
  tab.click(css("dialog li:nth-child({position}) .open"))
}

// ---- What's saved

data Stored { trails: Map<Text, Text> = Map() }
Stored is Json

// The baits that the browser has saved for the first room, as a link would give them.
pub fn saved_trails(tab: BrowserTab) -> Text {
  json.decode<Stored>(tab.stored(:local, "two-baits") else `{}`).trails.get("gallery") else ""
}

// Fills the list of made rooms, as another tab might have.
pub fn store_rooms(tab: BrowserTab, count: Int) {
  for number in 0..count {
    room = SavedRoom.of(MadeRoom("Attic", Layout.empty()), Plan(Layout.empty().room()))
    tab.store_file("two-baits-rooms/0-{number}", json.encode(room).bytes)
  }
}

// ---- Links that the page copies

fn copied_fragment(tab: BrowserTab) -> Text {
  (tab.copied() else "").cut('#').1 else panic("no link was copied")
}

pub fn copied_address(tab: BrowserTab) -> Text { "/#{copied_fragment(tab)}" }

// The room and the baits in the link that Share copies. This opens a replay if there isn't one.
pub fn shared(tab: BrowserTab) -> Text {
  if tab.is_visible("Release the griffin") { tab.click("Release the griffin") }
  tab.click("Share")
  copied_fragment(tab)
}

pub fn room_address(tab: BrowserTab) -> Text {
  tab.click("Share this room")
  copied_address(tab)
}

// ---- Links to open

// The far seed as it's saved and sent. This is written out, so that it checks the code's format.
pub const far_text = "s9000x1300"
pub const far_link = "/#gallery/{far_text}"

// The link's replay is playing, over one mouse of the keeper's own.
pub fn link_over_my_mouse() -> BrowserTab {
  tab = open_game()
  draw(tab, "Toy mice", [(1000, 2400)])
  tab.visit(far_link)
  tab
}

// The same, after the link's seed has been moved and its new walk has ended.
pub fn nudged_link() -> BrowserTab {
  tab = link_over_my_mouse()
  tab.click("Back to the trails")
  nudge_far_seed(tab)
  run_to_end(tab)
  tab
}

pub fn link_to(name: Name, built: Layout, record: [Bait], trails: [Bait]?) -> Text {
  won = MadeRoom(name, built).won_by(record) else panic("a link's record has to win")
  "/#{room_link.write(won, trails) else panic("it has a record")}"
}

// The address of a copy of the Long Gallery that's called Gift.
pub fn gift(trails: List<Bait>? = none, record: List<Bait> = [far]) -> Text {
  link_to("Gift", gallery_copy(), record, trails)
}

// A crammed room with the longest name, and a link with every bait as both its record and its
// trails.
pub fn fullest() -> (Layout, Text) {
  var built = Layout.empty()
  built.place(stance(:griffin, 1, 1, :east))
  built.place(stance(:bed, 18, 1, :east))
  built.stock(Supply { seed: 40, mice: 40 })
  for row in 3..14 {
    for column in 1..23 {
      built.paint(
        cell(column, row),
        :furnishing(if (row + column) % 2 == 0 { :wall } else { :curtain }),
      )
    }
  }

  baits = List.filled_by(40, i => seed(2400 + 170 * i, 800))
    + List.filled_by(40, i => mouse(1200 + 170 * i, 800))
  (built, link_to("🐭".repeat(40), built, baits, baits))
}
