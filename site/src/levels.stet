// The rooms of the palace, in the order that they're played.
import ./levels/downstairs
import ./levels/upstairs
import ./rules/floor_plan
import ./rules/room { Room, Supply }

// `id` names the level in saved games and in links, so it mustn't change.
pub data Level { key id: Text, title: Text, story: Text, hue: Int, room: Room }

pub const levels: List<Level> = [
  downstairs.gallery(),
  downstairs.corner(),
  downstairs.ballroom(),
  downstairs.rotunda(),
  downstairs.fountain(),
  upstairs.theater(),
  upstairs.scullery(),
  upstairs.banquet(),
  upstairs.ming(),
  upstairs.apartments(),
]

pub fn drawn(supply: Supply, picture: Str) -> Room {
  floor_plan.read_room(picture, supply) else panic("a level's map isn't a room")
}
