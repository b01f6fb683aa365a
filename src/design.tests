const sample = """
  // Every part of the format.
  screen 29
  limit 20%
  dim to 80%
  digits HH:MM at 6,12
  digits hh7 at 9,4 brightness 40% during 22:00-07:00
  digits : at 3,9 scale 2 brightness 1%
  hand hour at 14,14 length 6   // The short one.
  hand minute at 14,14 length 11 brightness 99%
  icon at 13,22 during 07:00-07:30
    #.#

    .#
  pattern hop every 15: 0,0 -1,2
  dim to 25% during 23:00-06:00
  dim to 70% above 8%
  dim to 20% above 10% during 05:00-09:00
  """

fn mistake_in(text: Str) -> Text {
  _ = parse(text) catch e { return "{e}" }
  "no mistake"
}

test "a design with every kind of line" {
  elements = [
    Element { x: 6, y: 12, shape: :digits([:hour_24, :colon, :minute], 1) },
    Element {
      x: 9,
      y: 4,
      shape: :digits([:hour_12, :fixed(7)], 1),
      brightness: 40,
      during: Window { start: 1320, end: 420 },
    },
    Element { x: 3, y: 9, shape: :digits([:colon], 2), brightness: 1 },
    Element { x: 14, y: 14, shape: :hand(:hour, 6) },
    Element { x: 14, y: 14, shape: :hand(:minute, 11), brightness: 99 },
    Element { x: 13, y: 22, shape: :icon(["#.#", ".#"]), during: Window { start: 420, end: 450 } },
  ]

  dims = [
    Dim { level: 80 },
    Dim { level: 25, during: Window { start: 1380, end: 360 } },
    Dim { level: 70, above: 8 },
    Dim { level: 20, above: 10, during: Window { start: 300, end: 540 } },
  ]

  design = parse(sample)
  expect design.limit == 20
  expect design.face.snapshots == Face.new(Screen { diameter: 29 }, elements, dims).snapshots
  expect design.patterns.map(each => each.name) == ["still", "sway", "orbit", "wander", "hop"]
  expect design.patterns[4] == Pattern {
    name: "hop",
    minutes_per_shift: 15,
    shifts: [Point { x: 0, y: 0 }, Point { x: -1, y: 2 }],
  }
}

test "a file from a Windows editor" {
  expect parse("\u{feff}screen 3\r\nicon at 1,1\r\n\t#\r\n").face.snapshots[0].size == 1
}

test "the built-in patterns move a pixel at a time, and come back to where they began" {
  patterns = parse("screen 1").patterns
  expect patterns.map(each => Set.of(each.shifts).size) == [1, 3, 9, 21]
  for each in patterns {
    expect each.shift_at(0) == Point { x: 0, y: 0 }
    for minute in 0..each.shifts.size {
      (from, to) = (each.shift_at(minute), each.shift_at(minute + 1))
      expect (to.x - from.x).abs() <= 1 and (to.y - from.y).abs() <= 1
    }
  }
}

expect parse("screen 1").limit == 15
expect mistake_in("limit 5%\nlimit 5%") == "line 2: the limit is given twice"
expect mistake_in(each("screen", "screen 9 9")) == "line 1: expected `screen DIAMETER`"
expect mistake_in("") == "the design needs a line such as `screen 29`"

expect mistake_in(each("screen 0", "screen 65", "screen big"))
  == "line 1: expected a diameter from 1 to 64"

test "a mistake is reported with its line" {
  (line, message) = each(
    ("screen 9", "the screen is given twice"),
    ("clock", "expected screen, limit, digits,"),
    ("limit 20", "expected `limit N%`"),
    ("limit 20 %", "expected `limit N%`"),
    ("limit 101%", "expected a whole percentage from 0 to 100"),
    ("# note", "a row of pixels has to follow an icon line"),
    ("icon at 4,4", "the icon has no rows"),
    ("icon 4,4", "expected `icon at"),
    ("icon at 4", "expected X,Y"),
    ("icon at -1,4", "expected X from 0 to 63"),
    ("icon at 4,99999999999999999999", "expected Y from 0 to 63"),
    ("icon at 4,4 during 9:00", "expected two times"),
    ("icon at 4,4 during 9-10", "expected a time such as 07:30"),
    ("icon at 4,4 during 9:00-24:00", "expected an hour from 0 to 23"),
    ("icon at 4,4 during 9:60-10:00", "expected a minute from 0 to 59"),
    ("icon at 4,4 during 9:00-09:00", "expected two different times"),
    ("icon at 4,4 brightness", "expected `icon at X,Y [brightness N%] [during"),
    ("icon at 4,4 brightness 50 %", "expected `icon at"),
    ("icon at 4,4 brightness 50% brightness 50%", "expected `icon at"),
    ("icon at 4,4 during 9:00-10:00 brightness 50%", "expected `icon at"),
    ("digits 8 at 3,2 brightness 50% scale 1", "expected `digits"),
    ("hand hour at 4,4 brightness 50% length 2", "expected `hand"),
    ("icon at 0,0 brightness 1%\n#", "pixel 0,0 is outside the round screen at 00:00"),
    ("dim 50%", "expected `dim to N% [above M%] [during HH:MM-HH:MM]`"),
    ("dim to", "expected `dim to"),
    ("dim to 50% during", "expected `dim to"),
    ("dim to 50% brightness 50%", "expected `dim to"),
    ("dim to 50% during 9:00-09:00", "expected two different times"),
    ("dim to 50% above", "expected `dim to"),
    ("dim to above 10%", "expected `dim to"),
    ("dim to 50% above 10 %", "expected `dim to"),
    ("dim to 50% above 10% above 20%", "expected `dim to"),
    ("dim to 50% above during 12:00-22:00", "expected `dim to"),
    ("dim to 50% during 12:00-22:00 above 10%", "expected `dim to"),
    ("dim to 0% above 10%", "expected a whole percentage from 1% to 100%"),
    ("icon at 4,4 above 10%", "expected `icon at"),
    ("digits H at 1,1", "expected digits made of"),
    ("digits HH at 1,1 scale 0", "expected a scale from 1 to 64"),
    ("digits HH", "expected `digits"),
    ("hand second at 4,4 length 2", "expected an hour or a minute hand"),
    ("hand hour at 4,4", "expected `hand"),
    ("hand minute at 5,4 length 4", "pixel 7,0 is outside the round screen at 00:04"),
    ("pattern hop: 0,0", "expected `pattern"),
    ("pattern hop every 1", "expected `pattern"),
    ("pattern hop every often: 0,0", "expected `pattern"),
    ("pattern hop every 0: 0,0", "expected at least 1 minute"),
    ("pattern hop every 1:", "expected at least one shift"),
    ("pattern hop every 1: 64,0", "expected X from -63 to 63"),
    ("pattern still every 1: 1,0", "there's already a pattern called still"),
  )
  expect mistake_in("screen 9\n\n{line}").starts_with("line 3: {message}")
}

expect mistake_in("screen 9\nicon at 4,4\n#\nicon at 0,0 during 05:00-06:00\n#\nicon at 3,3\n#")
  == "line 4: pixel 0,0 is outside the round screen at 05:00"

expect mistake_in("screen 9\nicon at 4,4\n#o#") == "line 3: expected only # and . in an icon's row"
expect mistake_in("icon at 4,4\n#\nscreen 9\n#").starts_with("line 4: a row of pixels")

expect mistake_in("screen 9\ndigits {"8".repeat(100_000)} at 0,0 scale 64")
  == "line 2: the digits are wider than any screen"

test "a limit is a whole number, and midnight isn't 24:00" {
  (line, message) = each(
    ("limit 7.5%", "expected a whole percentage from 0 to 100"),
    ("dim to 50% during 22:00-24:00", "expected an hour from 0 to 23"),
  )
  expect mistake_in("screen 9\nicon at 4,4\n#\n{line}") == "line 4: {message}"
}

test "an icon with no rows is reported only after any wrong line or missing screen" {
  expect mistake_in("icon at 4,4\nscreen 9\nclock").starts_with("line 3: expected screen")
  expect mistake_in("icon at 4,4\nlimit 5%").starts_with("the design needs a line")
  expect mistake_in("icon at 4,4\nscreen 9\nicon at 3,3")
    .starts_with("line 1: the icon has no rows")
}

test "an icon that's shaped with spaces is refused" {
  expect mistake_in("screen 9\nicon at 3,3\n   #\n  ###\n   #")
    == "line 4: an icon's rows have to line up, so write . for an unlit pixel"
}

type Indent = Int where 0 <= it <= 2

test "an icon lights what its rows show in the file, and is refused if they don't line up" (
  rows: [(Indent, [Bool; 3]); 3],
) {
  var text = "screen 9\nicon at 3,3", drawn = Set<Point>()
  for y, (indent, lights) in rows {
    text.add("\n{" ".repeat(indent)}")
    for x, is_lit in lights {
      text.add(if is_lit { "#" } else { "." })
      if is_lit { drawn.add(Point { x: 3 + x, y: 3 + y }) }
    }
  }

  if rows.all(row => row.0 == rows[0].0) {
    expect parse(text).face.snapshots[0].keys() == drawn.keys()
  } else {
    expect parse(text) fails Mistake { .. }
  }
}

test "a time with a digit missing, or with a sign, is refused" {
  expect mistake_in("screen 9\nicon at 4,4 during {each("06:4", "+6:45", "06:-0")}-07:15\n#")
    == "line 2: expected a time such as 07:30"
}

test "a time is read only as a clock writes it, with or without the hour's leading 0" {
  var written = Map<Text, TimeOfDay>()
  for time in 0..1440 {
    written[clock.format(time)] = time
    written[clock.format(time).trim_prefix("0")] = time
  }

  var numbers: List<Text> = ["", "+7", "-0", "007", "+07", "1_0", "0x7"]
  for number in 0..=60 { numbers.extend(["{number}", number.zero_pad(2)]) }
  for hour in numbers {
    for minute in numbers {
      word = "{hour}:{minute}"
      if written.get(word) is some(time) {
        expect parse_time(word) == time
      } else {
        expect parse_time(word) fails BadLine { .. }
      }
    }
  }
}

test "a brightness or a dim is a whole percentage from 1 to 100" {
  for level in 1..=100 { expect parse_level("{level}%") == level }
  word = each("0%", "101%", "50", "12.5%", "-5%", "+5%", "%", "5%%", "1_0%", "{"9".repeat(30)}%")
  expect mistake_in("screen 9\n{each("icon at 4,4 brightness", "dim to")} {word}\n#")
    == "line 2: expected a whole percentage from 1% to 100%"
}

test "the share after `above` is a whole percentage from 0 to 100" {
  for share in 0..=100 { expect parse_above("{share}%") == share }
  word = each("101%", "10", "7.5%", "-0%", "+10%", "%", "5%%", "1_0%", "{"9".repeat(30)}%")
  expect mistake_in("screen 9\ndim to 50% above {word}")
    == "line 2: expected a whole percentage from 0% to 100% after `above`"
}

// The lines that can stand around an icon's rows. `comment` and `old_icon` pick from these lists.
type Line = icon | row | dim | comment(Wording) | old_icon(Wording)
type Wording = Int where 0 <= it < 6

const comments = ["", "// ##", "// icon", "// icon attached", "// an icon at 1,1", "// dim to 5%"]

const old_icons = [
  "// icon at 9,9",
  "//icon at 9,9 brightness 5%",
  "  // icon at 9,9 during 06:00-07:00",
  "\t//\ticon \t at 9,9",
  "// icon at 9,9 // the bell",
  "// icon at",
]

// Each icon has a column of its own, and each row is one pixel. So the pixels that are lit say
// which icon each row went to.
fn expect_rows_kept_apart(lines: [Line]) {
  var text = "screen 64\nicon at 20,20", heights: List<Int> = [0]
  var ended_by: Line? = none
  for index, line in lines {
    text.add("\n")
    text.add(match line {
      :icon => "icon at {20 + heights.size},20"
      :row => "# // icon at 9,9"
      :dim => "dim to 50% // icon at 9,9"
      :comment(wording) => comments[wording]
      :old_icon(wording) => old_icons[wording]
    })

    match line {
      :icon => {
        heights.push(0)
        ended_by = none
      }
      :row => {
        if ended_by is some(ending) {
          mistake = mistake_in(text)
          expect mistake.starts_with("line {index + 3}: ")
          expect mistake.contains("commented out") == (ending is :old_icon(_))
          return
        }

        heights[heights.size - 1] += 1
      }
      :dim => ended_by = ended_by else line
      :old_icon(_) => if heights.last() != 0 { ended_by = ended_by else line }
      :comment(_) => {}
    }
  }

  if heights.has(0) {
    expect mistake_in(text).contains("the icon has no rows")
    return
  }

  var drawn = Set<Point>()
  for x, height in heights {
    for y in 0..height { drawn.add(Point { x: 20 + x, y: 20 + y }) }
  }

  expect Set.of(parse(text).face.snapshots[0].keys()) == drawn
}

test "a row is lit only as part of the icon that it was written under" (lines: [Line; 6]) {
  expect_rows_kept_apart(lines)
}

test "an icon that's commented out takes no rows, whatever comes between, until the next icon" {
  between: Line = each(:icon, :dim, :comment(0), :comment(1), :old_icon(0))
  expect_rows_kept_apart([:row, :old_icon(each(0..6)), between, :row])
}

test "a comment that only resembles an icon line is skipped" {
  expect_rows_kept_apart([:row, :comment(each(0..6)), :row])
}
