import test_tabs { BrowserTab, css }
import ../helpers {
  WindowSize, build_copy, far_link, fullest, gift, is_within, limit, open_game, won_with,
}
import ../rules/helpers as rules { far, middle, near }
import ../sharing { Copier }

type DeniedClipboard {}

DeniedClipboard is Copier {
  fn write(self, _text: Str) -> Copier.write { :refused }
}

with test_tabs, Copier = DeniedClipboard {}

const popup = css(".toast, dialog")

fn expect_in_view(tab: BrowserTab, window: WindowSize) {
  expect is_within(tab.bounding_box(popup), window)
  expect is_within(tab.bounding_box(css(":is(.toast, dialog) button")), window)
  expect not tab.overflows_horizontally(css(".toast, dialog, textarea"))
}

// The link has a field to itself. test/real_browser.mjs sees that it's selected there.
fn shown_address(tab: BrowserTab) -> Text {
  link = tab.value("Link")
  expect tab.is_focused("Link") and link == Copier.write.calls.last()?.args.text
  "/#{link.cut('#').1 else ""}"
}

test "a room's link that the browser won't copy can be read and closed, and opens the room" {
  set_time_limit(120s)
  (width, height) = each((360, 640), (1280, 800))
  tab = won_with([far, near, middle])
  tab.resize(width, height)
  tab.click("Share this room")
  expect_in_view(tab, (width, height))
  expect not tab.overflows_horizontally(css("html"))
  expect limit(open_game(address: shown_address(tab), browser: "friend")) == "…with at most 3 baits"
  tab.click("Close")
  expect tab.count(popup) == 0
  tab.click("Release the griffin")
  expect tab.is_visible("Back to the trails")
}

fn expect_in_view_at_any_size(tab: BrowserTab) {
  for width in [280, 360, 568, 844, 1920] {
    for height in [240, 390, 640, 1024] {
      tab.resize(width, height)
      expect_in_view(tab, (width, height))
    }
  }
}

test "whichever link isn't copied, it fits any window, and Escape closes it" {
  set_time_limit(120s)
  (address, button) =
    each<(Text, Text)>((far_link, "Share"), (gift(), "Share this room"), (fullest().1, "Share"))
  tab = open_game(address: address)
  tab.click(button)
  expect_in_view_at_any_size(tab)
  expect shown_address(tab) == address
  tab.press("escape")
  expect tab.count(popup) == 0 and tab.is_focused(button)
}

test "a message with a room's name in it fits any window, even if the name has no spaces" {
  set_time_limit(120s)
  name = "W".repeat(40)
  tab = build_copy()
  tab.type("Name", name)
  other = open_game()
  for button in ["My rooms", "Delete {name}"] { other.click(button) }
  other.resize(360, 640)
  expect not other.overflows_horizontally(css("dialog.confirm"))
  other.click("Delete")
  expect tab.has_text(popup, "was deleted in another tab")
  expect_in_view_at_any_size(tab)
}
