import ./helpers { cell, far, gallery_copy, mouse, near, nudged, seed }
import ./plan { Plan }
import ./room { Supply }

fn won(name: Str) -> MadeRoom {
  MadeRoom(name_from(name) else panic("that's no name"), gallery_copy()).won_by([far])
    else panic("the far seed wins")
}

fn link_to(made: MadeRoom, trails: [Bait]?) -> Text {
  write(made, trails) else panic("it has a record")
}

test "a link gives back the room, its name, its record and any trails, but no stars" {
  made = won(each("Léo's <b>#1</b> / 100%", "a"))
  trails = each<List<Bait>?>(none, some([]), some([mouse(9099, 5499), seed(501, 501)]))
  expect read(link_to(made.with_stars(3), trails)) == Sent { room: made, trails }
}

test "a link passes on a friend's record, whether or not the keeper has one" {
  bare = MadeRoom("Mine", gallery_copy())
  var made = each(bare, bare.won_by([far, near]) else panic("the two seeds win"))
  made.hear_of(Plan.of(gallery_copy().room(), [far]))
  expect read(link_to(made, none))?.room == won("Mine")
}

test "a room with no record has no link" {
  expect write(MadeRoom("Mine", gallery_copy()), none) is none
}

test "the longest link leaves 500 of its 2,000 characters for the site's address" {
  var built = gallery_copy()
  built.stock(Supply { seed: 40, mice: 40 })

  // The rest are shut in a cupboard, where they can't lead the griffin astray.
  for (column, row) in [(21, 13), (22, 12)] { built.paint(cell(column, row), :furnishing(:wall)) }
  baits = [far].list() + List.filled(39, seed(9000, 5400)) + List.filled(40, mouse(9000, 5400))
  made = MadeRoom("🐭".repeat(40), built).won_by(baits) else panic("the far seed wins")
  link = link_to(made, baits)
  expect link.size <= 1500 and read(link) == Sent { room: made, trails: baits }
  expect link.bytes.all(it => it is 'a'..='z' | 'A'..='Z' | '0'..='9' | '-' | '_' | '.' | '/')
}

test "a link that's cut off anywhere is refused" {
  link = link_to(won("Mine"), each<List<Bait>?>(none, some([far, mouse(1000, 2400)])))
  for size in 0..link.size { expect read(link.first_bytes(size)) is none }
}

test "a link is refused if its name is no name, or its record doesn't win" {
  var walled = gallery_copy()
  for row in [7, 8] { walled.paint(cell(11, row), :furnishing(:wall)) }
  name = codec.base64_url("Mine")
  (sound, damaged) = each<(Text, Text)>(
    (name, ""),
    (name, codec.base64_url("a".repeat(41))),
    (name, codec.base64_url([0xff])),
    (packed([far]), ""),
    (packed([far]), packed([nudged])),
    (packed([far]), packed([far, seed(200, 200)])),
    (packed([far]), packed([far]) + "A"),
    (layout_text.write(gallery_copy()), layout_text.write(walled)),
  )
  expect read(link_to(won("Mine"), none).replace(sound, damaged)) is none
}
