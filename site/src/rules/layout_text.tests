import random
import ./helpers { cluttered, gallery_copy }

test "any layout reads back as it was written" (chance: u32) {
  var rng = random.new(chance)
  built = cluttered(edit rng)
  expect read(write(built)) == built
}

test "a layout that breaks a rule of the workshop is refused" {
  text = write(gallery_copy())
  expect text.starts_with("20.20.3x10xeast.16x3xeast.wwwwwwwwwwwwwwwwwwwwwwwwwoooooooooow")
  (sound, damaged) = each(
    ("20.20.", "41.20."),
    ("20.20.", "20.41."),
    ("20.20.", "-1.20."),
    ("20.20.", "20.99999999999999999999."),
    // A gap in the outer wall, a tile too many, and one of no known kind.
    (".www", ".wow"),
    (".www", ".wwww"),
    ("jo", "zo"),
    // The griffin in the outer wall, off the floor, on the bed, on a table and on a vase.
    ("3x10xeast", "0x10xeast"),
    ("3x10xeast", "9223372036854775807x10xeast"),
    ("3x10xeast", "13x3xeast"),
    ("3x10xeast", "4x1xsouth"),
    ("3x10xeast", "7x10xeast"),
    // The bed in the outer wall, in the pool, and facing nowhere.
    ("16x3xeast", "19x3xeast"),
    ("16x3xeast", "14x12xeast"),
    ("16x3xeast", "16x3xup"),
  )
  expect read(text.replace(sound, damaged)) is none
}
