// The rooms of the palace, in the order that they're played.
import ./levels/downstairs
import ./levels/upstairs
import ./rules/bait { Bait, Food }
import ./rules/floor_plan
import ./rules/geometry { Point }
import ./rules/made_room { MadeRoom }
import ./rules/room { Room, Supply }
import ./rules/spots { Spot, spots_for }

// `id` names the level in saved games and in links, so it mustn't change. `par` is the most baits
// that can earn the third star.
pub data Level {
  key id: Text,
  title: Text,
  story: Text,
  hue: Int,
  par: Int,
  room: Room,
  hint: Hint,
}

// The head keeper's marks on the floor: lines to drag along, and spots to click on.
pub data Hint { lines: List<ChalkLine> = [], spots: List<Spot> = [] }
pub data ChalkLine { food: Food, points: List<Point> }

pub const levels: List<Level> = [
  downstairs.gallery(),
  downstairs.corner(),
  downstairs.ballroom(),
  downstairs.rotunda(),
  downstairs.fountain(),
  upstairs.theater(),
  upstairs.scullery(),
  upstairs.banquet(),
  upstairs.ming(),
  upstairs.apartments(),
]

pub const workshop_hue = 170

// A made room is played as the ten are. Its limit and its chalk marks come from the record
// to beat.
pub fn level_of(made: MadeRoom, story: Str) -> Level {
  // Hint chalks just as many baits as the limit, and they're the ones that are known to win.
  claim if made.to_beat() is some(won) {
    result.room == won.room
      and result.par == won.baits.size
      and result.hint.spots.sum(it => it.count) == result.par
      and result.hint == Hint { lines: [], spots: spots_for(won.baits) }
  }

  Level {
    id: "made",
    title: made.name,
    story,
    hue: workshop_hue,
    par: made.par(),
    room: made.layout.room(),
    hint: Hint { spots: spots_for(made.to_beat()?.baits else []) },
  }
}

pub table made_room_story(
  is_building: Bool,
  is_friends_room: Bool,
  has_friends_record: Bool,
) -> Str {
  true  | _     | _     => "Paint the tiles, and put the griffin and its bed where you like."
  false | true  | _     => "A friend made this room, and it has been won. Can you do it with as few baits?"
  false | false | true  => "A room of your own. Your friend's record isn't saved, so after a reload, open their link again."
  false | false | false => "A room of your own. Win it with as few baits as you can, and then challenge a friend."
}

pub fn drawn(supply: Supply, picture: Str) -> Room {
  floor_plan.read_room(picture, supply) else panic("a level's map isn't a room")
}

pub fn line(food: Food, places: [(Int, Int)]) -> ChalkLine {
  ChalkLine { food, points: places.map(((x, y)) => Point { x, y }) }
}

pub fn spots_at(food: Food, places: [(Int, Int)]) -> List<Spot> {
  spots_for(places.map(((x, y)) => Bait { food, at: Point { x, y } }))
}
