// The first five rooms, each of which teaches one thing. floor_plan.stet has the key to the maps.
import ../levels { Hint, Level, drawn, line, spots_at }
import ../rules/room { Supply }

pub fn gallery() -> Level {
  Level {
    id: "gallery",
    title: "The Long Gallery",
    story: "It's past bedtime. Drag a trail of seed from the beak to the pillow, and a trail of mice for the lion half to follow. Then let it go.",
    hue: 190,
    par: 4,
    room: drawn(Supply { seed: 20, mice: 20 }, """
      ########################
      #..........#...........#
      #.v.====.v.#.u.......j.#
      #...====...#....BBBBP..#
      #..........#....BBBBP..#
      #.,,,,,,,..#...........#
      #.,,,,,,,.v#v..........#
      #.,,,,,,,..............#
      #...............,,,,,..#
      #..........#....,,,,,..#
      #..L..E...v#v...,,,,,..#
      #..........#...........#
      #.j.....u..#..~~~~~..m.#
      #..........#..~~~~~....#
      ########################
      """),
    hint: Hint {
      lines: [
        line(:seed, [
          (2600, 4200), (3400, 3400), (4200, 3200), (5400, 3200), (6000, 2600), (6200, 1800),
          (7000, 1600), (8200, 1600),
        ]),
        line(:mouse, [
          (1400, 4200), (2800, 4400), (3600, 3600), (4200, 3400), (5600, 3400), (6200, 2800),
          (6400, 2000), (7000, 1600),
        ]),
      ],
    },
  }
}

pub fn corner() -> Level {
  Level {
    id: "corner",
    title: "The Porcelain Corner",
    story: "A half with nothing to chase gets dragged, and cuts corners. Give the lion a reason to take the long way round.",
    hue: 255,
    par: 6,
    room: drawn(Supply { seed: 30, mice: 30 }, """
      ########################
      #j......v....v....u...j#
      #......................#
      #..L..E................#
      #......................#
      #.,,,,,,,,,,,,..v......#
      #.,,,,,,,,,,,,.u.v....v#
      ################.mv....#
      #.j..====..j...u.v....v#
      #....====.......v......#
      #......................#
      #...PBBBB..............#
      #...PBBBB..............#
      #u.........v....v.....j#
      ########################
      """),
    hint: Hint {
      lines: [
        line(:seed, [
          (2600, 1400), (7400, 1400), (8200, 2200), (8300, 3000), (8200, 3800), (7400, 4600),
          (6200, 4800), (1700, 4800),
        ]),
        line(:mouse, [
          (1400, 1400), (3000, 1200), (7800, 1200), (8500, 2000), (8500, 4000), (7800, 4900),
          (3000, 4800),
        ]),
      ],
    },
  }
}

pub fn ballroom() -> Level {
  Level {
    id: "ballroom",
    title: "The Ballroom",
    story: "Pull both halves the same way, side by side, and the griffin waltzes sideways. That's how to park it.",
    hue: 325,
    par: 7,
    room: drawn(Supply { seed: 28, mice: 28 }, """
      ########################
      #j.....v#......#v.....j#
      #......................#
      #.......#......#.......#
      #v......#.u..u.#......v#
      #......v#......#v......#
      #v......#.,,,,.#......v#
      #......u#.,,,,.#u......#
      #v......#.,,,,.#......v#
      #......v#.,,,,.#v......#
      #u......#......#......u#
      #......v#.~~~~.#m......#
      #..L..E.#.~~~~.#.BBBBP.#
      #j......#......#.BBBBP.#
      ########################
      """),
    hint: Hint {
      lines: [
        line(:seed, [
          (2400, 4600), (2400, 1400), (2800, 1000), (8000, 1000), (8400, 1400), (8500, 5400),
        ]),
        line(:mouse, [
          (1200, 4600), (1200, 1400), (1600, 1000), (6800, 1000), (7200, 1400), (7200, 5400),
        ]),
      ],
    },
  }
}

pub fn rotunda() -> Level {
  Level {
    id: "rotunda",
    title: "The Rotunda",
    story: "The pillow is at the near end, and there's no room to turn in the alcove. Pull the halves opposite ways, and back it in.",
    hue: 150,
    par: 3,
    room: drawn(Supply { seed: 16, mice: 20 }, """
      ########################
      #j....###.......###...j#
      #.==..##..v.u.v..##.==.#
      #.==..#..v.....v..#.==.#
      #.....#.u.......u.#....#
      #######v..,,,,,..v######
      #.........,,,,,..v######
      #.L..E....,,,,,...PBBBB#
      #.........,,,,,...PBBBB#
      #######v..,,,,,..v######
      #.....#.u.......u.#....#
      #.~~~.#..v.....v..#.==.#
      #.~~~.##..v.m.v..##.==.#
      #j....###.......###...j#
      ########################
      """),
    hint: Hint {
      lines: [
        line(:seed, [(2200, 3000), (4600, 3000), (5000, 2600), (4800, 2000)]),
        line(:mouse, [
          (1000, 3000), (3000, 3200), (4200, 3600), (5400, 3800), (6400, 3400), (7000, 3200),
          (9000, 3200),
        ]),
      ],
    },
  }
}

pub fn fountain() -> Level {
  Level {
    id: "fountain",
    title: "The Fountain Court",
    story: "It can see across water, but it won't wade. Bait is short here, so click to lay one piece at a time, and mind which is nearest.",
    hue: 205,
    par: 12,
    room: drawn(Supply { seed: 15, mice: 15 }, """
      ########################
      #j.....v.......v......u#
      #.L..E.................#
      #......................#
      #~~~~~~~~~~~~~~~~~~....#
      #~~~~~~~~~~~~~~~~~~v..v#
      #u.....................#
      #......................#
      #.....................j#
      #v....v~~~~~~~~~~~~~~~~#
      #......~~~~~~~~~~~~~~~~#
      #......................#
      #..............BBBBP..m#
      #j.....u...v...BBBBP...#
      ########################
      """),
    hint: Hint {
      spots: spots_at(:seed, [
        (3800, 1000), (5400, 1000), (7000, 1000), (8600, 1200), (8400, 3000), (6800, 3000),
        (5200, 3000), (3600, 3000), (2000, 3000), (1400, 4000), (2200, 5000), (3800, 4900),
        (5800, 4900), (7900, 5200),
      ])
        + spots_at(:mouse, [
          (2600, 1000), (4200, 1000), (5800, 1000), (7400, 1000), (8600, 1600), (8200, 3200),
          (6400, 3000), (4800, 3000), (3200, 3000), (1800, 3200), (1600, 4800), (3400, 4800),
          (5000, 4900), (6600, 5200),
        ]),
    },
  }
}
