import json
import test_tabs { BrowserTab, css }
import ../helpers { open_game, open_listed, point, supplies }
import ../my_rooms { SavedRoom }
import ../rules/helpers as rules { far }
import ../rules/layout { Layout }
import ../rules/layout_text
import ../rules/made_room { MadeRoom }
import ../rules/plan { Plan }

with test_tabs

const board = css("canvas.action")
const room_key = "two-baits-rooms/won"

fn open_won_room() -> BrowserTab {
  won = MadeRoom("Attic", Layout.empty()).won_by([far]) else panic("the far seed wins")
  tab = open_game()
  tab.store_file(room_key, json.encode(SavedRoom.of(won, Plan(won.layout.room()))).bytes)
  open_listed(tab, 1)
  tab
}

fn painted_tiles(tab: BrowserTab) -> Int {
  saved = json.decode<SavedRoom>(tab.stored_file(room_key)?.text() else "")
  (built, empty) = (layout_text.read(saved.layout) else panic("it's a room"), Layout.empty())
  List.filled_by(built.tiles.size, i => built.tiles[i] != empty.tiles[i]).count(it => it)
}

// A press takes away the record, and any word about a bad name, and so changes the page's length.
test "at any size of window, however it's scrolled, the board holds still under a press" {
  set_time_limit(3m)
  (width, height) = each((360, 640), (600, 1000), (768, 1024), (844, 390), (1280, 800))
  tab = open_won_room()
  tab.resize(width, height)
  tab.click("Build")
  for name in ["Attic", " "] {
    for scroll in [-2000.0, 2000.0] {
      tab.type("Name", name)
      tab.scroll_by("Name", 0.0, scroll)
      point(tab, 7990, 3590)
      before = tab.bounding_box(board)
      tab.pointer_down()
      expect tab.bounding_box(board) == before
      tab.pointer_up()
      expect painted_tiles(tab) == 1
      tab.click("Undo")
    }
  }
}

test "a click that doesn't move paints one tile or lays one bait, even if the board is moved" {
  set_time_limit(120s)
  is_building = each(true, false)
  tab = open_won_room()
  if is_building { tab.click("Build") }
  for (width, height) in [(1265, 600), (1000, 500), (1280, 700)] {
    tab.resize(1280, 600)
    point(tab, 7950, 3400)
    tab.pointer_down()
    tab.resize(width, height)
    tab.pointer_up()
    expect if is_building { painted_tiles(tab) == 1 } else { supplies(tab) == ["19", "20"] }
    tab.click("Undo")
  }
}
