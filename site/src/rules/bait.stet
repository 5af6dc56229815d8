// What there is to eat, and which piece of it each half goes for.
import ./body { Half }
import ./geometry { Point, Rect, is_crossed, squared_gap }

pub type Food = seed | mouse

pub data Bait { food: Food, at: Point }

pub table diet(half: Half) -> Food {
  :eagle => :seed
  :lion  => :mouse
}

claim diet(:eagle) == :seed and diet(:lion) == :mouse

// `bait` is a position in the list of baits, and `step` is when it was eaten.
pub data Meal { bait: Size, step: Size }

pub fn is_eaten(bait: Int, meals: [Meal]) -> Bool { meals.any(meal => meal.bait == bait) }

pub fn can_see(from: Point, to: Point, screens: [Rect]) -> Bool {
  screens.all(screen => not screen.meets(from, to))
}

// The position of the nearest uneaten bait of this food that can be seen from `eyes`. Of two that
// are equally near, it's the one that was laid first.
pub fn nearest_in_sight(
  food: Food,
  eyes: Point,
  baits: [Bait],
  meals: [Meal],
  screens: [Rect],
) -> Size? {
  claim is_choice(result, food, eyes, baits, meals, screens)

  var best: Size? = none
  for index, bait in baits {
    // The best so far is the right choice among the baits that have been looked at.
    invariant is_choice(best, food, eyes, baits[..index], meals, screens)

    if bait.food != food { continue }
    if best is some(other)
        and eyes.squared_distance(baits[other].at) <= eyes.squared_distance(bait.at) {
      continue
    }

    if not is_eaten(index, meals) and can_see(eyes, bait.at, screens) { best = index }
  }

  best
}

// The rule itself: the choice is tempting, and any other that's tempting is further off, or else as
// near and laid later. There's no choice only if nothing is tempting.
pub spec fn is_choice(
  choice: Size?,
  food: Food,
  eyes: Point,
  baits: [Bait],
  meals: [Meal],
  screens: [Rect],
) -> Bool {
  chosen = choice else return every index in 0..baits.size {
    not is_tempting(index, baits[index], food, eyes, meals, screens)
  }

  chosen < baits.size
    and is_tempting(chosen, baits[chosen], food, eyes, meals, screens)
    and every index in 0..baits.size {
      if is_tempting(index, baits[index], food, eyes, meals, screens) {
        (gap, other_gap) = (squared_gap(eyes, baits[chosen].at), squared_gap(eyes, baits[index].at))
        gap < other_gap or (gap == other_gap and chosen <= index)
      }
    }
}

spec fn is_tempting(
  index: Int,
  bait: Bait,
  food: Food,
  eyes: Point,
  meals: [Meal],
  screens: [Rect],
) -> Bool {
  bait.food == food
    and (every meal in meals { meal.bait != index })
    and is_in_sight(eyes, bait.at, screens)
}

pub spec fn is_in_sight(eyes: Point, place: Point, screens: [Rect]) -> Bool {
  every screen in screens { not is_crossed(screen, eyes, place) }
}
