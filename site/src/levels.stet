// The rooms of the palace, in the order that they're played. floor_plan.stet has the key to the
// maps.
import ./rules/floor_plan
import ./rules/room { Room, Supply }

// `id` names the level in saved games and in links, so it mustn't change.
pub data Level { key id: Text, title: Text, story: Text, hue: Int, room: Room }

pub const levels: List<Level> = [gallery()]

fn drawn(supply: Supply, picture: Str) -> Room {
  floor_plan.read_room(picture, supply) else panic("a level's map isn't a room")
}

fn gallery() -> Level {
  Level {
    id: "gallery",
    title: "The Long Gallery",
    story: "It's past bedtime. Draw a trail of seed from the beak to the pillow, and a trail of mice for the back half to follow.",
    hue: 190,
    room: drawn(Supply { seed: 20, mice: 20 }, """
      ########################
      #..........#...........#
      #.v.====.v.#.u.......j.#
      #...====...#....BBBBP..#
      #..........#....BBBBP..#
      #.,,,,,,,..#...........#
      #.,,,,,,,.v#v..........#
      #.,,,,,,,..............#
      #...............,,,,,..#
      #..........#....,,,,,..#
      #..L..E...v#v...,,,,,..#
      #..........#...........#
      #.j.....u..#..~~~~~..m.#
      #..........#..~~~~~....#
      ########################
      """),
  }
}
