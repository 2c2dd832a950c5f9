expect encode("x".repeat(106))?.width == 37
expect encode("x".repeat(107)) is none

test "the check bytes are those of the well-known HELLO WORLD example" {
  message: [u8] = [32, 91, 11, 120, 209, 114, 220, 77, 67, 64, 236, 17, 236, 17, 236, 17]
  expect check_bytes(message, 10) == [196, 35, 39, 119, 235, 215, 231, 226, 93, 23]
}

// A decoder that was written separately read the link back from this picture.
test "a link is drawn as it was when it was last decoded" {
  code = encode("https://a.test/rate/K7Q-M2X-9DH") else never
  rows = code.cells
    .map(cell => if cell == true { "#" } else { "." })
    .chunks(code.width)
    .map(row => row.join(""))
  expect rows == [
    "#######...#....#..#######",
    "#.....#..########.#.....#",
    "#.###.#.#.#.#.#.#.#.###.#",
    "#.###.#..##.#.##..#.###.#",
    "#.###.#..####.##..#.###.#",
    "#.....#..#.#####..#.....#",
    "#######.#.#.#.#.#.#######",
    "........##.####..........",
    "###.#####.#####..##...#..",
    "####.#..#.......####....#",
    ".###.###.#..##...#.##.###",
    "###..#..#..#.##.####...#.",
    "......#....#...####..#.##",
    ".#.###...#.##.....#..#..#",
    "#...#.##....###.####..###",
    ".##.##..###..#####..#..#.",
    "#...#.#####..##.######...",
    "........###..##.#...##.##",
    "#######.#.#..#.##.#.##.##",
    "#.....#.#######.#...##..#",
    "#.###.#.##.##...######.#.",
    "#.###.#....####.#..####..",
    "#.###.#.#.....#.#...#...#",
    "#.....#.#######.#...##.#.",
    "#######.#..#########...##",
  ]
}
