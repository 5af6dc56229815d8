import ./helpers { cell, far, gallery_copy, middle, mouse, near, nudged, seed }
import ./room { Supply }

fn after_walks(built: Layout, walks: [List<Bait>]) -> MadeRoom {
  var made = MadeRoom("Mine", built)
  for baits in walks { made.score(Plan.of(built.room(), baits)) }
  made
}

test "the record is the clean walk with the fewest baits, and the earlier wins a tie" {
  first = after_walks(gallery_copy(), [[far, near]])
  expect first.par() == 2 and first.stars == 3
  expect after_walks(gallery_copy(), [[far, near], [near, far]]).record?.baits == [far, near].list()
  expect after_walks(gallery_copy(), [[far, near], [far], [far, near]]).par() == 1
}

test "a walk that sulks or breaks something sets no record" {
  var built = gallery_copy()
  built.paint(cell(14, 6), :vase(:ming))
  made = after_walks(built, [[], [near], [far]])
  expect made.record is none and made.stars == 1
}

test "a walk in the room as it used to be counts for nothing" {
  var made = MadeRoom("Mine", Layout.empty())
  made.score(Plan.of(gallery_copy().room(), [far]))
  expect made.record is none and made.stars == 0
}

test "a record from outside has to be lawful to the last bait, and has to win" {
  var built = gallery_copy()
  built.stock(Supply { seed: 2, mice: 0 })
  made = MadeRoom("Mine", built)
  expect made.won_by([far, near])?.par() == 2
  expect made.won_by(each<List<Bait>>([], [near], [far, seed(200, 200)], [far, mouse(1000, 2400)]))
    is none
}

fn in_gallery(baits: [Bait]) -> Plan { Plan.of(gallery_copy().room(), baits) }

test "a friend's record is the one to beat only if it has fewer baits than any so far" {
  var made = after_walks(gallery_copy(), [[far, near]])
  made.hear_of(in_gallery(each<List<Bait>>([far, middle], [far, near, middle])))
  expect made.friends_record is none and made.to_beat() == in_gallery([far, near])
  for baits in [[far].list(), [far, middle].list()] { made.hear_of(in_gallery(baits)) }
  expect made.friends_record == in_gallery([far]) and made.par() == 1
  expect made.record == in_gallery([far, near]) and made.stars == 3
}

test "with no record to beat, a friend's counts even if it takes the whole supply" {
  var built = gallery_copy()
  built.stock(Supply { seed: 2, mice: 0 })
  var made = MadeRoom("Mine", built)
  made.hear_of(Plan.of(built.room(), [far, near]))
  expect made.friends_record?.baits == [far, near].list()
}

test "a friend's record counts for nothing if it loses, or is for another room" {
  var built = gallery_copy()
  built.paint(cell(1, 1), :furnishing(:carpet))
  var made = MadeRoom("Mine", gallery_copy())
  made.hear_of(each(in_gallery([]), in_gallery([nudged]), Plan.of(built.room(), [far])))
  expect made.to_beat() is none
}

test "a friend's record stands until a clean walk has as few baits, or fewer" {
  var made = MadeRoom("Mine", gallery_copy())
  made.hear_of(in_gallery([far, middle]))
  for baits in [[nudged].list(), [far, near, middle].list()] { made.score(in_gallery(baits)) }

  expect made.par() == 2 and made.stars == 2 and made.record?.baits.size == 3
  mine = in_gallery(each<List<Bait>>([far, near], [far]))
  made.score(mine)
  expect made.friends_record is none and made.to_beat() == mine and made.stars == 3
}

test "a name has 1 to 40 characters, however many bytes they take" {
  expect name_from(" a ") == "a" and name_from("🐭".repeat(40)) is not none
  expect name_from(each("", " \u{a0}", "a".repeat(41))) is none
}
