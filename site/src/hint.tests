import random
import test_tabs { BrowserTab }
import ./helpers {
  colors_round, gift, is_color, is_marked, is_tint_of, lay, limit, link_to, open_game, room_address,
  walk, won_with,
}
import ./rules/bait { Bait }
import ./rules/helpers as rules { cell, far, mouse, near, seed }
import ./rules/layout { Layout }

with test_tabs

fn is_seen(tab: BrowserTab, bait: Bait) -> Bool {
  patch = List.filled_by(25, i => (F64(i % 5 - 2) * 45.0, F64(i / 5 - 2) * 45.0))
  colors_round(tab, bait, patch).count(it => is_tint_of(bait.food, it)) >= 4
}

fn fit(tab: BrowserTab, is_phone: Bool) {
  if is_phone { tab.resize(360, 640, pixel_ratio: 3.0) } else { tab.resize(1280, 800) }
}

test "a seed and a mouse on one spot each have a mark, which shows with both baits on it" {
  set_time_limit(120s)
  pair = [seed(7800, 1600), mouse(7800, 1600)].list()
  record = each(pair, pair.reversed())
  tab = open_game(address: room_address(won_with(record, room: "An empty room")), browser: "friend")
  expect limit(tab) == "…with at most 2 baits" and not pair.any(it => is_marked(tab, it))
  tab.click("Hint")
  for is_laid in [false, true] {
    if is_laid { lay(tab, record) }
    for is_phone in [true, false] {
      fit(tab, is_phone)
      expect pair.all(it => is_marked(tab, it))
      if is_laid { expect pair.all(it => is_seen(tab, it)) }
    }
  }

  expect walk(tab) == 3
}

test "a bait on a mark hides neither the mark nor itself, and one that's on none has none" {
  set_time_limit(120s)
  tab = won_with([far, near])
  tab.visit(gift())
  expect not is_marked(tab, far)
  tab.click("Hint")
  expect is_marked(tab, far) and is_seen(tab, far)
  expect not is_marked(tab, near) and is_seen(tab, near)
}

// An empty room that the far seed wins, with a long cupboard for baits that the griffin can't see.
fn link_with_cupboard(record: [Bait], trails: [Bait]) -> Text {
  var built = Layout.empty()
  for column in 1..=12 { built.paint(cell(column, 5), :furnishing(:wall)) }
  for row in 1..=4 { built.paint(cell(12, row), :furnishing(:wall)) }
  link_to("Cupboard", built, [far].list() + record, trails)
}

// A seed and a mouse, in either order, at each of four places and no more than `spread` from it.
fn clumps(edit rng: random.Rng, spread: Int) -> List<Bait> {
  var baits = List<Bait>()
  for x in [1000, 2100, 3200, 4300] {
    first = rng.below(2)
    for make in [first, 1 - first] {
      (across, down) = (rng.below(2 * spread + 1) - spread, rng.below(2 * spread + 1) - spread)
      baits.push(
        if make == 0 { seed(x + across, 1200 + down) } else { mouse(x + across, 1200 + down) }
      )
    }
  }

  baits
}

test "however marks and baits are heaped together, each of them can be made out" {
  set_time_limit(3m)
  spread = each(0, 40, 120, 240)
  var rng = random.new(spread)
  (record, trails) = (clumps(edit rng, spread), clumps(edit rng, spread))
  tab = open_game(address: link_with_cupboard(record, trails))
  for button in ["Back to the trails", "Hint"] { tab.click(button) }
  for is_phone in [false, true] {
    fit(tab, is_phone)
    expect record.filter(it => not is_marked(tab, it)) == []
    expect trails.filter(it => not is_seen(tab, it)) == []
  }
}

test "the eagle's dream of seed hides no mark, and no bait" {
  under_dream = mouse(2430, 3680)
  tab = open_game(address: gift(record: [far, under_dream]))
  tab.click("Hint")
  expect is_tint_of(:mouse, colors_round(tab, under_dream, [(0.0, 0.0)])[0])
  lay(tab, [under_dream])
  expect is_marked(tab, under_dream) and is_seen(tab, under_dream)
}

// Whether there's yellow writing on a dark disc, just off a corner of a seed's mark.
fn has_count(tab: BrowserTab, bait: Bait) -> Bool {
  [(400.0, 0.0), (0.0, 400.0), (-400.0, 0.0), (0.0, -400.0)].any(((x, y)) => {
    across = colors_round(tab, bait, List.filled_by(13, i => (x + F64(i - 6) * 20.0, y)))
    is_color(across[0], 0x2b1c22) and across.any(it => is_tint_of(:seed, it))
  })
}

test "seeds that are nearly on one spot have one mark, with a count" {
  set_time_limit(120s)
  (heap, single) = ([seed(1000, 1200), seed(1000, 1200), seed(1100, 1200)], seed(3000, 1200))
  tab = open_game(address: link_with_cupboard(heap.list() + [single], heap))
  for button in ["Back to the trails", "Hint"] { tab.click(button) }
  expect is_marked(tab, heap[0]) and has_count(tab, heap[0])
  expect is_marked(tab, single) and not has_count(tab, single)
}

test "where a trail of mice runs along a trail of seed, both can be seen" {
  set_time_limit(120s)
  trails = [0, 170, 340].flat_map(it => [seed(2000 + it, 1200), mouse(2010 + it, 1200)].list())
  tab = open_game(address: link_with_cupboard(trails, trails))
  for button in ["Back to the trails", "Hint"] { tab.click(button) }
  expect trails.filter(it => not is_seen(tab, it) or not is_marked(tab, it)) == []
}
