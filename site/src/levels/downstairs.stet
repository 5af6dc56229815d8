// The first five rooms, each of which teaches one thing. floor_plan.stet has the key to the maps.
import ../levels { Level, drawn }
import ../rules/room { Supply }

pub fn gallery() -> Level {
  Level {
    id: "gallery",
    title: "The Long Gallery",
    story: "It's past bedtime. Drag a trail of seed from the beak to the pillow, and a trail of mice for the lion half to follow. Then let it go.",
    hue: 190,
    room: drawn(Supply { seed: 20, mice: 20 }, """
      ########################
      #..........#...........#
      #.v.====.v.#.u.......j.#
      #...====...#....BBBBP..#
      #..........#....BBBBP..#
      #.,,,,,,,..#...........#
      #.,,,,,,,.v#v..........#
      #.,,,,,,,..............#
      #...............,,,,,..#
      #..........#....,,,,,..#
      #..L..E...v#v...,,,,,..#
      #..........#...........#
      #.j.....u..#..~~~~~..m.#
      #..........#..~~~~~....#
      ########################
      """),
  }
}

pub fn corner() -> Level {
  Level {
    id: "corner",
    title: "The Porcelain Corner",
    story: "A half with nothing to chase gets dragged, and cuts corners. Give the lion a reason to take the long way round.",
    hue: 255,
    room: drawn(Supply { seed: 30, mice: 30 }, """
      ########################
      #j......v....v....u...j#
      #......................#
      #..L..E................#
      #......................#
      #.,,,,,,,,,,,,..v......#
      #.,,,,,,,,,,,,.u.v....v#
      ################.mv....#
      #.j..====..j...u.v....v#
      #....====.......v......#
      #......................#
      #...PBBBB..............#
      #...PBBBB..............#
      #u.........v....v.....j#
      ########################
      """),
  }
}

pub fn ballroom() -> Level {
  Level {
    id: "ballroom",
    title: "The Ballroom",
    story: "Pull both halves the same way, side by side, and the griffin waltzes sideways. That's how to park it.",
    hue: 325,
    room: drawn(Supply { seed: 28, mice: 28 }, """
      ########################
      #j.....v#......#v.....j#
      #......................#
      #.......#......#.......#
      #v......#.u..u.#......v#
      #......v#......#v......#
      #v......#.,,,,.#......v#
      #......u#.,,,,.#u......#
      #v......#.,,,,.#......v#
      #......v#.,,,,.#v......#
      #u......#......#......u#
      #......v#.~~~~.#m......#
      #..L..E.#.~~~~.#.BBBBP.#
      #j......#......#.BBBBP.#
      ########################
      """),
  }
}

pub fn rotunda() -> Level {
  Level {
    id: "rotunda",
    title: "The Rotunda",
    story: "The pillow is at the near end, and there's no room to turn in the alcove. Pull the halves opposite ways, and back it in.",
    hue: 150,
    room: drawn(Supply { seed: 16, mice: 20 }, """
      ########################
      #j....###.......###...j#
      #.==..##..v.u.v..##.==.#
      #.==..#..v.....v..#.==.#
      #.....#.u.......u.#....#
      #######v..,,,,,..v######
      #.........,,,,,..v######
      #.L..E....,,,,,...PBBBB#
      #.........,,,,,...PBBBB#
      #######v..,,,,,..v######
      #.....#.u.......u.#....#
      #.~~~.#..v.....v..#.==.#
      #.~~~.##..v.m.v..##.==.#
      #j....###.......###...j#
      ########################
      """),
  }
}

pub fn fountain() -> Level {
  Level {
    id: "fountain",
    title: "The Fountain Court",
    story: "It can see across water, but it won't wade. Bait is short here, so click to lay one piece at a time, and mind which is nearest.",
    hue: 205,
    room: drawn(Supply { seed: 15, mice: 15 }, """
      ########################
      #j.....v.......v......u#
      #.L..E.................#
      #......................#
      #~~~~~~~~~~~~~~~~~~....#
      #~~~~~~~~~~~~~~~~~~v..v#
      #u.....................#
      #......................#
      #.....................j#
      #v....v~~~~~~~~~~~~~~~~#
      #......~~~~~~~~~~~~~~~~#
      #......................#
      #..............BBBBP..m#
      #j.....u...v...BBBBP...#
      ########################
      """),
  }
}
