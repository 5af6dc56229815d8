// The last five rooms. floor_plan.stet has the key to the maps.
import ../levels { Hint, Level, drawn, line, spots_at }
import ../rules/room { Supply }

pub fn theater() -> Level {
  Level {
    id: "theater",
    title: "The Little Theater",
    story: "Nothing can be seen through a curtain, but it's only cloth. One half has to shove the other through.",
    hue: 285,
    par: 14,
    room: drawn(Supply { seed: 32, mice: 32 }, """
      ########################
      #j.....#u.....v#.......#
      #......:.......:.......#
      #.L..E.:.......:....v..#
      #......:.......:.......#
      #v.....#v.....u#v.....v#
      #################::::###
      #.====.#j.....j#v......#
      #.====.#.,,,,,.#......u#
      #......#.,,,,,.#.......#
      #u....v#v.....v#m......#
      #PBBBB.:.......:.......#
      #PBBBB.:.......:.......#
      #j.....:.......:......j#
      ########################
      """),
    hint: Hint {
      lines: [
        line(:seed, [
          (2200, 1400), (7200, 1400), (7700, 2000), (7800, 4200), (7400, 4900), (550, 4800),
        ]),
        line(:mouse, [
          (1000, 1400), (7200, 1400), (7700, 2000), (7800, 4200), (7400, 4900), (1800, 4800),
        ]),
      ],
    },
  }
}

pub fn scullery() -> Level {
  Level {
    id: "scullery",
    title: "The Scullery Passage",
    story: "The corners are too tight for so long an animal. Nose into a cupboard, and let the lion lead the way out.",
    hue: 35,
    par: 7,
    room: drawn(Supply { seed: 24, mice: 24 }, """
      ########################
      #j.j.==.j#..############
      #....==..#..#.j.====..j#
      #........#..#...====...#
      #.L..E........##.......#
      #........#....##..v..j.#
      #j.....j.#..####.......#
      ##########..############
      #.~~~~...#..#j........v#
      #.~~~~..j#..#..........#
      #......###..#..,,,,....#
      #.j....#.........BBBBP.#
      #......#....#....BBBBP.#
      #j.==..###..#v........j#
      ########################
      """),
    hint: Hint {
      lines: [
        line(:seed, [(2200, 1800), (5400, 1800)]),
        line(:seed, [(4600, 4600), (5800, 4600), (7000, 4800), (8600, 4800)]),
        line(:mouse, [
          (1000, 1800), (4200, 1800), (4400, 2400), (4400, 4400), (4000, 4800), (3400, 4800),
        ]),
      ],
    },
  }
}

pub fn banquet() -> Level {
  Level {
    id: "banquet",
    title: "The Banquet Hall",
    story: "The sparrows have had the seed. The lion will have to lead, so save what's left for turning round.",
    hue: 110,
    par: 8,
    room: drawn(Supply { seed: 2, mice: 38 }, """
      ########################
      #j..v..........v......j#
      #.E..L.................#
      #......................#
      #==================....#
      #==================...u#
      #......................#
      #......................#
      #u....=================#
      #.....##################
      #............v...v.....#
      #......................#
      #................BBBBP.#
      #j..m...v....v...BBBBP.#
      ########################
      """),
    hint: Hint {
      spots: spots_at(:seed, [(8700, 5200)]),
      lines: [
        line(:mouse, [
          (2200, 1000), (7800, 900), (8600, 1400), (8600, 2600), (8000, 3000), (1800, 2600),
          (1100, 3000), (1200, 4600), (2600, 5000), (3800, 4800),
        ]),
      ],
    },
  }
}

pub fn ming() -> Level {
  Level {
    id: "ming",
    title: "The Ming Room",
    story: "The Queen's collection, and every piece costs a year's wages. The short way to bed is the costly one.",
    hue: 350,
    par: 14,
    room: drawn(Supply { seed: 32, mice: 32 }, """
      ########################
      #m......m.m.m..m...m..m#
      #.L..E....m............#
      #.........m............#
      #m.m......m...m.m.....m#
      #.m.m....m...m...m.....#
      #m...m..m....m...m....m#
      #.m.m...m....m..m......#
      #m..m...m...m..m......m#
      #.m.m...m...m.m........#
      #m..m.......m.m.......m#
      #.m.m.......m..m.......#
      #m...m.....m..m..BBBBP.#
      #..m..m.m.m..m.m.BBBBP.#
      ########################
      """),
    hint: Hint {
      lines: [
        line(:seed, [
          (2200, 1000), (3000, 1400), (2900, 2200), (2700, 3400), (2700, 4400), (3200, 4900),
          (4000, 4700), (4300, 3800), (4500, 2600), (5000, 1600), (5800, 1200), (7400, 1200),
          (8100, 2000), (8000, 3000), (7000, 4000), (7000, 4800), (7800, 5300), (8600, 5200),
        ]),
        line(:mouse, [
          (1000, 1000), (2600, 1000), (3100, 1600), (2900, 2200), (2700, 3400), (2600, 4400),
          (3200, 5000), (4000, 4800), (4300, 3800), (4500, 2600), (5000, 1400), (5800, 1100),
          (7400, 1200), (8100, 2000), (8000, 3000), (7000, 4000), (6900, 4800), (7400, 5200),
        ]),
      ],
    },
  }
}

pub fn apartments() -> Level {
  Level {
    id: "apartments",
    title: "The Royal Apartments",
    story: "Curtains, water, two tight doors, and a bed that has to be backed into. Use all that you've learned.",
    hue: 230,
    par: 12,
    room: drawn(Supply { seed: 26, mice: 36 }, """
      ########################
      #j....v#u......v#v....m#
      #......#........#......#
      #..E...:...............#
      #......:...~~~..#......#
      #......:...~~~..#u.....#
      #..L...#v..~~~.u#......#
      #......#...~~~..#.....v#
      #v....j#j..~~~..#......#
      ##################::::##
      #######v......u#v......#
      #BBBBP.................#
      #BBBBP.........#.......#
      #######m..v...v#j.....u#
      ########################
      """),
    hint: Hint {
      lines: [
        line(:seed, [
          (1400, 1400), (2600, 1800), (3800, 1500), (4600, 1300), (7600, 1400), (8200, 2200),
          (8200, 4200), (8400, 5400),
        ]),
        line(:mouse, [
          (1400, 2600), (1400, 2000), (2200, 1800), (3800, 1500), (4600, 1300), (7600, 1400),
          (8200, 2200), (8000, 4200), (7400, 4600), (5800, 4600), (4600, 4800), (700, 4800),
        ]),
      ],
    },
  }
}
