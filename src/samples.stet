// Classic weaves for a new class to start with, from easy to hard.
import ../share/cloth { Cloth }
import ../share/design { Design }

pub const all: List<Design> = [
  Design {
    title: "Plain weave",
    brief: "Over one, under one. Look for threads that do the same thing in every row.",
    dye: :indigo,
    cloth: Cloth.drawn([
      "#.#.#.",
      ".#.#.#",
      "#.#.#.",
      ".#.#.#",
      "#.#.#.",
      ".#.#.#",
    ]),
  },
  Design {
    title: "Basket weave",
    brief: "Plain weave in pairs. Neighbors can share a shaft too.",
    dye: :walnut,
    cloth: Cloth.drawn([
      "##..##..",
      "##..##..",
      "..##..##",
      "..##..##",
      "##..##..",
      "##..##..",
      "..##..##",
      "..##..##",
    ]),
  },
  Design {
    title: "Even twill",
    brief: "Over two, under two, and one step along in each row.",
    dye: :woad,
    cloth: Cloth.drawn([
      "##..##..",
      ".##..##.",
      "..##..##",
      "#..##..#",
      "##..##..",
      ".##..##.",
      "..##..##",
      "#..##..#",
    ]),
  },
  Design {
    title: "Herringbone",
    brief: "A twill that turns back on itself, with a clean break at the turn.",
    dye: :moss,
    cloth: Cloth.drawn([
      "##..##..##..",
      ".##..#.##..#",
      "..##..##..##",
      "#..##.#..##.",
      "##..##..##..",
      ".##..#.##..#",
      "..##..##..##",
      "#..##.#..##.",
    ]),
  },
  Design {
    title: "Satin",
    brief: "The long floats give it its shine. Follow the places where each thread dips.",
    dye: :logwood,
    cloth: Cloth.drawn([
      ".####.####",
      "##.####.##",
      "####.####.",
      "#.####.###",
      "###.####.#",
      ".####.####",
      "##.####.##",
      "####.####.",
      "#.####.###",
      "###.####.#",
    ]),
  },
  Design {
    title: "Goose eye",
    brief: "It looks busy, but count the different columns before you add a shaft.",
    dye: :madder,
    cloth: Cloth.drawn([
      "##..##...##..#",
      ".##..##.##..##",
      "..##..###..##.",
      "#..##..#..##..",
      "##..##...##..#",
      ".##..##.##..##",
      "..##..###..##.",
      "#..##..#..##..",
      "..##..###..##.",
      ".##..##.##..##",
      "##..##...##..#",
      "#..##..#..##..",
      "..##..###..##.",
      ".##..##.##..##",
    ]),
  },
  Design {
    title: "Waffle",
    brief: "The floats pull the cloth into little pockets, which makes a thirsty towel.",
    dye: :walnut,
    cloth: Cloth.drawn([
      "#.......#.......",
      ".#.....#.#.....#",
      "#.#...#.#.#...#.",
      "##.#.#.###.#.#.#",
      "###.#.#####.#.##",
      "##.#.#.###.#.#.#",
      "#.#...#.#.#...#.",
      ".#.....#.#.....#",
    ]),
  },
  Design {
    title: "Twill blocks",
    brief: "Two twills trade places, as in a damask tablecloth. Work out one block at a time.",
    dye: :indigo,
    cloth: Cloth.drawn([
      "###.###....#...#",
      ".###.###..#...#.",
      "#.###.##.#...#..",
      "##.###.##...#...",
      "###.###....#...#",
      ".###.###..#...#.",
      "#.###.##.#...#..",
      "##.###.##...#...",
      "...#...####.###.",
      "..#...#..###.###",
      ".#...#..#.###.##",
      "#...#...##.###.#",
      "...#...####.###.",
      "..#...#..###.###",
      ".#...#..#.###.##",
      "#...#...##.###.#",
    ]),
  },
]
