// The last five rooms. floor_plan.stet has the key to the maps.
import ../levels { Level, drawn }
import ../rules/room { Supply }

pub fn theater() -> Level {
  Level {
    id: "theater",
    title: "The Little Theater",
    story: "Nothing can be seen through a curtain, but it's only cloth. One half has to shove the other through.",
    hue: 285,
    room: drawn(Supply { seed: 32, mice: 32 }, """
      ########################
      #j.....#u.....v#.......#
      #......:.......:.......#
      #.L..E.:.......:....v..#
      #......:.......:.......#
      #v.....#v.....u#v.....v#
      #################::::###
      #.====.#j.....j#v......#
      #.====.#.,,,,,.#......u#
      #......#.,,,,,.#.......#
      #u....v#v.....v#m......#
      #PBBBB.:.......:.......#
      #PBBBB.:.......:.......#
      #j.....:.......:......j#
      ########################
      """),
  }
}

pub fn scullery() -> Level {
  Level {
    id: "scullery",
    title: "The Scullery Passage",
    story: "The corners are too tight for so long an animal. Nose into a cupboard, and let the lion lead the way out.",
    hue: 35,
    room: drawn(Supply { seed: 24, mice: 24 }, """
      ########################
      #j.j.==.j#..############
      #....==..#..#.j.====..j#
      #........#..#...====...#
      #.L..E........##.......#
      #........#....##..v..j.#
      #j.....j.#..####.......#
      ##########..############
      #.~~~~...#..#j........v#
      #.~~~~..j#..#..........#
      #......###..#..,,,,....#
      #.j....#.........BBBBP.#
      #......#....#....BBBBP.#
      #j.==..###..#v........j#
      ########################
      """),
  }
}

pub fn banquet() -> Level {
  Level {
    id: "banquet",
    title: "The Banquet Hall",
    story: "The sparrows have had the seed. The lion will have to lead, so save what's left for turning round.",
    hue: 110,
    room: drawn(Supply { seed: 2, mice: 38 }, """
      ########################
      #j..v..........v......j#
      #.E..L.................#
      #......................#
      #==================....#
      #==================...u#
      #......................#
      #......................#
      #u....=================#
      #.....##################
      #............v...v.....#
      #......................#
      #................BBBBP.#
      #j..m...v....v...BBBBP.#
      ########################
      """),
  }
}

pub fn ming() -> Level {
  Level {
    id: "ming",
    title: "The Ming Room",
    story: "The Queen's collection, and every piece costs a year's wages. The short way to bed is the dear one.",
    hue: 350,
    room: drawn(Supply { seed: 32, mice: 32 }, """
      ########################
      #m......m.m.m..m...m..m#
      #.L..E....m............#
      #.........m............#
      #m.m......m...m.m.....m#
      #.m.m....m...m...m.....#
      #m...m..m....m...m....m#
      #.m.m...m....m..m......#
      #m..m...m...m..m......m#
      #.m.m...m...m.m........#
      #m..m.......m.m.......m#
      #.m.m.......m..m.......#
      #m...m.....m..m..BBBBP.#
      #..m..m.m.m..m.m.BBBBP.#
      ########################
      """),
  }
}

pub fn apartments() -> Level {
  Level {
    id: "apartments",
    title: "The Royal Apartments",
    story: "Curtains, water, two tight doors, and a bed that has to be backed into. Use all that you've learned.",
    hue: 230,
    room: drawn(Supply { seed: 26, mice: 36 }, """
      ########################
      #j....v#u......v#v....m#
      #......#........#......#
      #..E...:...............#
      #......:...~~~..#......#
      #......:...~~~..#u.....#
      #..L...#v..~~~.u#......#
      #......#...~~~..#.....v#
      #v....j#j..~~~..#......#
      ##################::::##
      #######v......u#v......#
      #BBBBP.................#
      #BBBBP.........#.......#
      #######m..v...v#j.....u#
      ########################
      """),
  }
}
