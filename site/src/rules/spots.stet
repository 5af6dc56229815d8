// The marks that Hint makes for some baits.
import ./bait { Bait, Food }
import ./geometry { Point, squared_gap }

// Two marks of one kind that were this close would pass for one on a phone.
const blur = 120

// It stands for `count` baits, and is just where the first of them was.
pub data Spot { food: Food, at: Point, count: Int }

pub fn spots_for(baits: [Bait]) -> List<Spot> {
  // Every bait has a mark of its own kind within 12 cm, and every mark is at a bait.
  claim every bait in baits {
    any spot in result {
      spot.food == bait.food and squared_gap(spot.at, bait.at) <= 120 * 120
    }
  }

  claim every spot in result { baits.has(Bait { food: spot.food, at: spot.at }) }

  // The counts add up, and no mark lies on another of its kind.
  claim result.sum(it => it.count) == baits.size
  claim every food: Food {
    result.sum(it => if it.food == food { it.count } else { 0 })
      == baits.count(it => it.food == food)
  }

  claim every i, spot in result {
    every other in result[..i] {
      other.food != spot.food or squared_gap(other.at, spot.at) > 120 * 120
    }
  }

  var spots = List<Spot>()
  for bait in baits {
    match spots.find_where(it => it.food == bait.food and it.at.is_within(blur, bait.at)) {
      some(index) => spots[index].count += 1
      none => spots.push(Spot { food: bait.food, at: bait.at, count: 1 })
    }
  }

  spots
}
