import ./helpers { cell, gallery_copy, mouse, seed }
import ./room { Supply }

const far = seed(9000, 1300)
const near = seed(4600, 3300)

fn after_walks(built: Layout, walks: [List<Bait>]) -> MadeRoom {
  var made = MadeRoom("Mine", built)
  for baits in walks { made.score(Plan.of(built.room(), baits)) }
  made
}

test "the record is the clean walk with the fewest baits, and the earlier wins a tie" {
  first = after_walks(gallery_copy(), [[far, near]])
  expect first.par() == 2 and first.stars == 3
  expect after_walks(gallery_copy(), [[far, near], [near, far]]).record?.baits == [far, near].list()
  expect after_walks(gallery_copy(), [[far, near], [far], [far, near]]).par() == 1
}

test "a walk that sulks or breaks something sets no record" {
  var built = gallery_copy()
  built.paint(cell(14, 6), :vase(:ming))
  made = after_walks(built, [[], [near], [far]])
  expect made.record is none and made.stars == 1
}

test "a walk in the room as it used to be counts for nothing" {
  var made = MadeRoom("Mine", Layout.empty())
  made.score(Plan.of(gallery_copy().room(), [far]))
  expect made.record is none and made.stars == 0
}

test "a record from outside has to be lawful to the last bait, and has to win" {
  var built = gallery_copy()
  built.stock(Supply { seed: 2, mice: 0 })
  made = MadeRoom("Mine", built)
  expect made.won_by([far, near])?.par() == 2
  expect made.won_by(each<List<Bait>>([], [near], [far, seed(200, 200)], [far, mouse(1000, 2400)]))
    is none
}

test "a name has 1 to 40 characters, however many bytes they take" {
  expect name_from(" a ") == "a" and name_from("🐭".repeat(40)) is not none
  expect name_from(each("", " \u{a0}", "a".repeat(41))) is none
}
