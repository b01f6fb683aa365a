// Draws the top left of the grid, and expects nothing to be lit outside that.
fn sketch(element: Element, time: TimeOfDay, columns: Size, rows: Size) -> List<Text> {
  var grid = List.filled(rows, List.filled(columns, "."))
  for pixel in element.pixels(time) { grid[pixel.y][pixel.x] = "#" }
  grid.map(row => row.join(""))
}

fn digits(take fields: List<Field>, scale: Length = 1) -> Element {
  Element { x: 0, y: 0, shape: :digits(fields, scale) }
}

fn hand_at_origin(hand: Hand, length: Length) -> Element {
  Element { x: 0, y: 0, shape: :hand(hand, length) }
}

test "digits show the time" {
  expect sketch(digits([:hour_24, :colon, :minute]), 19 * 60 + 47, 17, 5) == [
    ".#..###...#.#.###",
    "##..#.#.#.#.#...#",
    ".#..###...###...#",
    ".#....#.#...#...#",
    "###.###.....#...#",
  ]
}

test "fixed digits don't change" {
  element = digits([:fixed(0), :fixed(2), :fixed(3), :fixed(5), :fixed(6), :fixed(8)])
  expect sketch(element, each(0, 777), 23, 5) == [
    "###.###.###.###.###.###",
    "#.#...#...#.#...#...#.#",
    "#.#.###.###.###.###.###",
    "#.#.#.....#...#.#.#.#.#",
    "###.###.###.###.###.###",
  ]
}

test "a 12-hour clock shows 12 at midnight and noon, and no leading zero" {
  expect digits([:hour_12]).pixels(each(0, 720)) == digits([:fixed(1), :fixed(2)]).pixels(0)
  expect digits([:hour_12]).pixels(each(600, 1320)) == digits([:fixed(1), :fixed(0)]).pixels(0)
  expect digits([:hour_12]).pixels(13 * 60) == Element { ..digits([:fixed(1)]), x: 4 }.pixels(0)
}

test "a scale makes each pixel a square" {
  expect sketch(digits([:colon], 2), 0, 2, 10)
    == ["..", "..", "##", "##", "..", "..", "##", "##", "..", ".."]
}

test "hands point at the time" {
  minute_hand = Element { x: 2, y: 2, shape: :hand(:minute, 2) }
  hour_hand = Element { x: 2, y: 2, shape: :hand(:hour, 2) }
  expect sketch(minute_hand, 180, 5, 5) == ["..#..", "..#..", "..#..", ".....", "....."]
  expect sketch(hour_hand, 180, 5, 5) == [".....", ".....", "..###", ".....", "....."]
  expect sketch(minute_hand, 1005, 5, 5) == [".....", ".....", "###..", ".....", "....."]
  expect sketch(hour_hand, 990, 5, 5) == [".....", ".....", "..#..", "...#.", "....."]
}

test "a hand is unbroken, as long as it should be, and favors neither side" (length: Length) {
  for time in 1..720 {
    pixels = hand_at_origin(:hour, length).pixels(time)
    for i in 1..pixels.size {
      expect max((pixels[i].x - pixels[i - 1].x).abs(), (pixels[i].y - pixels[i - 1].y).abs()) == 1
    }

    tip = pixels[pixels.size - 1]
    expect (F64(tip.x * tip.x + tip.y * tip.y).sqrt() - F64(length)).abs() < 0.71
    expect hand_at_origin(:hour, length).pixels(720 - time)
      == pixels.map(pixel => Point { x: -pixel.x, y: pixel.y })
  }
}

test "an icon is lit only during its window" {
  icon = Element { x: 1, y: 1, shape: :icon(["#.#", ".#"]), during: Window { start: 60, end: 120 } }
  expect sketch(icon, each(60, 119), 4, 3) == ["....", ".#.#", "..#."]
  expect icon.pixels(each(59, 120)).is_empty()
}
