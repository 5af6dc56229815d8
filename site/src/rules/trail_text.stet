// Baits as text that's safe in a link, such as "s2360x1000-m600x520".
import ./bait { Bait, Food }
import ./geometry { Point }

table letter(food: Food) -> Str {
  :seed  => "s"
  :mouse => "m"
}

pub fn write(baits: [Bait]) -> Text {
  baits.map(bait => "{letter(bait.food)}{bait.at.x}x{bait.at.y}").join("-")
}

// This gives none if any part of the text is damaged.
pub fn read(text: Str) -> List<Bait>? {
  var baits = List<Bait>()
  if text.is_empty() { return baits }
  for piece in text.split('-') { baits.push(try read_bait(piece)) }
  baits
}

fn read_bait(text: Str) -> Bait? {
  food = try Food.all.first_where(it => text.starts_with(letter(it)))
  (x, some(y)) = (try text.strip_prefix(letter(food))).cut('x') else return none
  Bait { food, at: Point { x: try x.parse_digits(10), y: try y.parse_digits(10) } }
}
