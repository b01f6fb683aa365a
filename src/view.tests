import system { FakeDisk }
import ./brightness { Level }
import ./screen { Diameter }
import ./view_tests/preview {
  Preview, RunMinute, Scene, cells, clock_face, dot_face, down, escape, figures_in, hottest, left,
  line_with, long_figures, night_example, peak_of, quarter_dot, right, runner_example, save_design,
  up, without_dimming,
}

with Fs, Disk, FileInfo = FakeDisk.new()

test "a large terminal zooms in" {
  expect Preview.new(clock_face, (140, 40)).press("").contains("██████  ██████")
}

test "a small terminal says what it lacks, and still shows the numbers" {
  var preview = Preview.new(dot_face, (79, 24))
  shown = preview.press("e")
  expect shown.contains("need 1 more column.") and shown.contains("14,14     2,880")
}

test "any size of terminal can be drawn" (columns: u8, rows: u8) {
  var preview = Preview.new(dot_face, (columns, rows))
  _ = preview.press(right)
}

test "? lists the keys until it's closed" {
  var preview = Preview.new(dot_face)
  expect preview.press("?").contains("jump to the start or the end of the run")
  expect preview.press(each("?", escape)).contains("? keys  q quit")
  expect not preview.press("").contains("jump to")
}

test "a screen of 16 pixels shows its shift in 80 by 24" {
  var preview = Preview.new("screen 16\nicon at 8,8\n#")
  expect preview.press("{right}{down}").contains("Face, shifted 1,0")
}

test "a year of crowded minutes fits in 80 columns" {
  var preview = Preview.new("screen 1\nicon at 0,0\n#", days: 365)
  expect preview.press("e").contains("525,600 so far")
}

type NameSize = Int where 1 <= it <= 18
type Spare = Int where 0 <= it <= 40

test "nothing is cut off in 80 by 24 or more" (
  diameter: Diameter,
  name_size: NameSize,
  spare_columns: Spare,
  spare_rows: Spare,
  level: Level,
) {
  text = """
    screen {diameter}
    limit 0%
    icon at {diameter / 2},{diameter / 2} brightness {level}%
      #
    pattern {"a".repeat(name_size)} every 1: {-(diameter / 3)},{-(diameter / 3)} 0,0
    pattern {"b".repeat(name_size)} every 1: -63,-63
    """
  size = (80 + spare_columns, 24 + spare_rows)
  var preview = Preview.new(text, size, 365)
  for key in ["", "e", down, down, down, down, down, "b", up, up, up, up, up, "?"] {
    expect not preview.press(key).contains("…")
  }
}

test "a rejection's picture says what room it lacks too" {
  shown = Preview.new("screen 29\nicon at 28,14\n#", (79, 24)).press(down)
  expect shown.contains("Rejected: sway") and shown.contains("need 1 more column.")
}

test "a minute at 25% is a quarter of a minute's wear, and isn't called time lit" {
  shown = Preview.new(quarter_dot, days: 1).press("e")
  expect line_with(shown, "▸") == "▸ still ■■■■ peak 360 min 25% wear 1 pixel this hot"
  expect line_with(shown, "sway") == "sway ■■ peak 180 min 12% wear 50% cooler than still"
  expect shown.contains("Hottest  Wear, min") and not shown.contains(" lit")
}

// Returns a design whose two icons overlap, in either order.
fn overlapping_icons() -> Text {
  faint = "icon at 3,4 brightness 30%\n##"
  strong = "icon at 4,4 brightness 60% during 06:00-18:00\n##"
  each("screen 9\n{faint}\n{strong}", "screen 9\n{strong}\n{faint}")
}

test "overlapping icons wear a pixel as much as the brighter one" {
  shown = Preview.new(overlapping_icons(), days: 1).press("e")
  expect hottest(shown) == ["4,4 648", "3,4 432", "5,4 432"]
}

const twice_dimmed = """
  screen 9
  icon at 4,4 brightness 33%
    #
  dim to 50% during 22:00-07:00
  dim to 10% during 00:00-05:00
  """

test "wear is rounded down only when it's shown" {
  expect hottest(Preview.new(twice_dimmed, days: 1).press("e")) == ["4,4 346"]
  expect hottest(Preview.new(twice_dimmed, days: 2).press("e")) == ["4,4 693"]
}

test "less than a minute's wear is ranked, and shows on the heat map" {
  text = "screen 9\nicon at 3,4 brightness 1%\n#\nicon at 5,4 brightness 2%\n#"
  var preview = Preview.new(text, days: 1)
  shown = preview.press("s{right.repeat(10)}")
  expect hottest(shown) == ["5,4 0", "3,4 0"]
  expect line_with(shown, "▸") == "▸ still ■ peak 0 min 2% wear 1 pixel this hot"

  // Each pixel is 3 columns wide, and both are on the face and on the heat map.
  expect shown.lines()[8].words().list().filter(word => word == "███").size == 4
}

const night_digits = """
  screen 64
  digits HH:MM at 6,24 scale 3 brightness 60%
  dim to 25% during 22:00-07:00
  """

test "dimming cools thick digits, which small shifts don't" {
  shown = Preview.new(night_digits, days: 7).press("e{down.repeat(3)}")
  for name in ["still", "sway", "orbit"] {
    expect line_with(shown, "  {name} ").contains("peak 4,347 min 43% wear")
  }

  expect line_with(shown, "▸").ends_with("peak 3,555 min 35% wear 18% cooler than still")
  expect hottest(shown)[0] == "10,36 3,555"
}

expect Preview.new(twice_dimmed, days: 1).press("e").contains("Worst 07:00")

// The first icon has more pixels, and the second has more light.
const wide_or_bright = """
  screen 9
  limit 10%
  icon at 3,3 brightness 50% during 01:00-02:00
    ###
    ###
    ###
  icon at 1,4 during 03:00-03:30
    #######
  """

test "the share that's lit, the worst minute and the crowded ones go by brightness" {
  var preview = Preview.new(wide_or_bright, days: 1)
  expect line_with(preview.press("s{right.repeat(60)}"), "Worst")
    == "Lit 6.6% Worst 03:00, 10.2% Over 10%: 30 min/day, 0 so far"
  expect preview.press(each("sw", "sn")).contains("Day 1 of 1, 03:00")
}

test "b switches to plain lit minutes and back, at the same minute" {
  var preview = Preview.new(quarter_dot, days: 1)
  dimmed = preview.press("e")
  shown = preview.press("b")
  expect peak_of(shown, "still") == "1,440" and peak_of(shown, "sway") == "720"
  expect shown.contains("24:00      finished") and shown.contains("undimmed")
  expect preview.press("b") == dimmed and not dimmed.contains("undimmed")
}

test "the undimmed view ranks the pixels by their lit minutes" {
  shown = Preview.new(overlapping_icons(), days: 1).press("eb")
  expect hottest(shown) == ["3,4 1,440", "4,4 1,440", "5,4 720"]
  expect hottest(Preview.new(night_digits, days: 7).press("e{down.repeat(3)}b"))[0] == "8,36 8,240"
}

test "the undimmed view has its own worst minute and crowded ones" {
  var preview = Preview.new(wide_or_bright, days: 1)
  expect preview.press("b").contains("Worst 01:00, 13.1%  Over 10%: 90 min/day")
  expect preview.press(each("sw", "sn")).contains("Day 1 of 1, 01:00")
}

const faintest_dot = "screen 9\ndim to 1%\nicon at 0,4 brightness 1%\n#"

test "the dimmest pixel shows, and a pattern that pushes it off is rejected in both views" {
  shown = Preview.new(faintest_dot, days: 1).press(each("", "b"))
  expect shown.lines()[8].starts_with("███")
  expect line_with(shown, "sway") == "sway rejected: shift -1,0 pushes pixel 0,4 off the screen"
}

test "below its top line, the undimmed view is the screen of a design with no dimming" {
  text = each(twice_dimmed, wide_or_bright, faintest_dot, "{eight_or_nine}\ndim to 50% above 10%")
  var preview = Preview.new(text), plain = Preview.new(without_dimming(text))
  _ = preview.press("b")
  for key in ["", "w", down, "n", "e", left] {
    _ = preview.press(key)
    _ = plain.press(key)
    expect preview.frame().runs()[1..] == plain.frame().runs()[1..]
  }
}

test "the list of keys has b, and only the undimmed view says so, even behind a dialog" {
  expect Preview.new(dot_face).press("?").contains("b      turn brightness and dimming off or on")
  key = each("?", "r")
  expect not Preview.new(dot_face).press(key).contains("undimmed")
  expect Preview.new(dot_face, (80, each(8, 24))).press("b{key}").contains("undimmed")
}

test "the dimmed example fits in 80 by 24, under every pattern and in both views" {
  var preview = Preview.new(night_example.utf8_lossy(), days: 7)
  for key in ["e", down, down, down, "b", up, up, up] {
    shown = preview.press(key)
    expect shown.contains("Face, shifted") and not shown.contains("…")
  }
}

// Of the screen's 80 pixels, 9 are lit from 06:00 to 18:00. At other times it's exactly 10%.
const eight_or_nine = """
  screen 10
  icon at 3,4
    ####
    ####
  icon at 4,6 during 06:00-18:00
    #
  """

test "a dim with `above` applies over its share but not at it, and not in the undimmed view" {
  var preview = Preview.new("{eight_or_nine}\ndim to 50% above 10%", days: 1)
  expect preview.lit_at(359) == "10.0%" and preview.lit_at(360) == "5.7%"
  shown = preview.press("e")
  expect line_with(shown, "▸").contains("peak 1,080 min 75% wear")
  expect preview.wear_at(4, 6) == 360 and shown.contains("Worst 00:00")
  undimmed = preview.press("b")
  expect peak_of(undimmed, "still") == "1,440" and undimmed.contains("Worst 06:00, 11.3%")
}

test "one dim with `above` doesn't keep another from applying, wherever the lines are" {
  icons = "{eight_or_nine}\nicon at 5,6 during 12:00-13:00\n#"
  (half, fifth) = ("dim to 50% above 10%", "dim to 20% above 12%")
  dims = each("{half}\n{fifth}", "{fifth}\n{half}")
  var preview = Preview.new(each("{icons}\n{dims}", "{dims}\n{icons}"), days: 1)
  expect preview.lit_at(720) == "2.5%"
  expect peak_of(preview.press("e"), "still") == "1,062"
  expect preview.wear_at(4, 6) == 342 and preview.wear_at(5, 6) == 12
}

test "a dim with `above` and `during` applies only when both hold" {
  var preview = Preview.new("{eight_or_nine}\ndim to 50% above 10% during 12:00-22:00", days: 1)
  expect [719, 720, 1079, 1080].map(minute => preview.lit_at(minute))
    == ["11.3%", "5.7%", "5.7%", "10.0%"]
  shown = preview.press("e")
  expect peak_of(shown, "still") == "1,260" and shown.contains("Worst 06:00, 11.3%")
}

test "only the lowest dim counts, with `above` or without" {
  dims = "dim to 50% above 10%\ndim to 25% during 00:00-03:00\ndim to 95% during 06:00-07:00"
  var preview = Preview.new("{eight_or_nine}\n{dims}", days: 1)
  expect preview.lit_at(360) == "5.7%"
  expect preview.app.comparison.face.frames[360].values().all(shown => shown == 5000)
  shown = preview.press("e")
  expect peak_of(shown, "still") == "945" and shown.contains("Worst 03:00, 10.0%")
}

test "a dim with `above` stays on, even if it takes the face below its own share" {
  (above, share, peak) = each((5, "4.0%", "576"), (0, "4.0%", "576"), (100, "8.0%", "1,152"))
  text = "screen 10\nicon at 3,4 brightness 80%\n####\n####\ndim to 50% above {above}%"
  var preview = Preview.new(text, days: 1)
  expect preview.lit_at(0) == share
  expect preview.app.crowding.lit.all(lit => lit == preview.app.crowding.lit[0])
  expect peak_of(preview.press("e"), "still") == peak
}

test "a dim with `above` can keep large digits within the limit" {
  text = "screen 64\nlimit 12%\ndigits HH:MM at 6,24 scale 3\ndim to 80% above 12%"
  var preview = Preview.new(text, days: 7)
  shown = preview.press("e")
  expect shown.contains("Worst 00:14") and shown.contains("Over 12%: 0 min/day")
  expect preview.press("n") == shown
  expect line_with(shown, "▸ still").contains("peak 8,968 min 88% wear")
  expect line_with(shown, "wander").contains("peak 7,312 min 72% wear")
  expect preview.press("b").contains("Worst 08:08, 14.5%  Over 12%: 794 min/day")
}

// At 80%, the 9 pixels make a share of 9%. If that stopped the dim, they'd wear more than at 100%.
test "other dimming doesn't keep a dim with `above` from applying" {
  (text, peak) = each(
    ("icon at 3,3", "720"),
    ("icon at 3,3 brightness 80%", "576"),
    ("dim to 80%\nicon at 3,3", "720"),
  )
  var preview = Preview.new("screen 10\ndim to 50% above 10%\n{text}\n###\n###\n###", days: 1)
  expect peak_of(preview.press("e"), "still") == peak
}

test "the last row that fits of the hottest pixels or the legend is whole" {
  var preview = Preview.new(night_example.utf8_lossy(), (80, 14), days: 7)
  expect hottest(preview.press("sw")) == ["7,4 96", "8,4 96", "9,4 96", "10,4 96", "11,4 96"]
  _ = preview.resize((80, 12))
  expect hottest(preview.press("s{right.repeat(50)}")) == ["7,4 4", "8,4 4", "9,4 4"]
  _ = preview.resize((80, 19))
  expect line_with(preview.press("e"), "██ 50%").ends_with("50% 5,040")
}

test "in a narrow terminal, the worst minute and a rejection have whole figures or none" {
  var preview = Preview.new(runner_example.utf8_lossy(), days: 7)
  _ = preview.press("e")
  for columns in 40..80 {
    shown = preview.resize((columns, 24))
    for (row, whole) in [("Worst", "12.4% 07:08 15.5% 15% 8 56"), ("leap", "0,-5 11,4")] {
      for (figure, _, _) in figures_in(line_with(shown, row)) { expect whole.words().has(figure) }
    }
  }
}

test "the edge of a dialog doesn't leave part of a figure" {
  var preview = Preview.new(runner_example.utf8_lossy(), (60, 14), days: 7)
  shown = preview.press("e?")
  expect not shown.contains("│0,080") and not shown.contains("Lit 1│")
}

type SmallColumns = Int where 40 <= it <= 100
type SmallRows = Int where 10 <= it <= 25

fn expect_whole_figures(edit preview: Preview, whole: Set<Text>, columns: Int, rows: Int) {
  shown = preview.resize((columns, rows))
  lines = cells(shown, columns)

  // A request for room has two figures of its own.
  diameter = preview.app.design.face.screen.diameter
  pane_rows = rows - 4 - min(preview.app.comparison.trials.size, 5)
  lacking = ["{2 * diameter + 22 - columns}", "{diameter.ceil_div(2) + 1 - pane_rows}"]
  for (figure, column, row) in figures_in(shown) {
    expect whole.has(figure) or (1 <= row <= pane_rows and lacking.has(figure))
    expect lines[row].get(column + figure.size) != '…'
  }
}

test "in 40 by 10 or more, every figure is one that a large terminal shows" {
  var preview = each(Scene.all).preview()
  whole = preview.all_figures()
  for columns in 40..=80 {
    for rows in [10, 11, 12, 13, 14, 15, 16, 24] {
      expect_whole_figures(edit preview, whole, columns, rows)
    }
  }
}

test "figures are whole at any minute, under any pattern" (
  minute: RunMinute,
  presses: Spare,
  columns: SmallColumns,
  rows: SmallRows,
) {
  var preview = Preview.new(long_figures)
  preview.app.jump_to(minute)
  _ = preview.press(down.repeat(presses % 7))
  whole = preview.all_figures()
  expect_whole_figures(edit preview, whole, columns, rows)
}

// Returns what's listed beside the pictures, in the rows that they have.
fn sidebar_of(shown: Str) -> List<List<Char>> {
  lines = cells(shown, 200)[1..]
  start = shown.lines()[1].cut_text("Hottest").0.char_count()
  end = lines.find_where(line => line is ['L', 'i', 't', ..]) else panic("no share in {shown}")
  lines[..end].map(line => copy line[start..start + 18])
}

test "every row of the hottest pixels and the legend that has room is shown whole" {
  var preview = each(Scene.pictured, Scene.cramped).preview()
  whole = sidebar_of(preview.resize((200, 40)))
  for columns in [40, 41, 59, 80] {
    for rows in 10..=25 {
      expect sidebar_of(preview.resize((columns, rows))) == whole[..rows - 9]
    }
  }
}

fn expect_only_covered(before: Str, shown: Str, columns: Size) {
  lines = cells(shown, columns)
  top = lines.find_where(line => line.has('╭')) else panic("no dialog in {shown}")
  bottom = lines.find_where(line => line.has('╰')) else panic("no dialog in {shown}")
  start = lines[top].find('╭') else panic("no corner")
  end = (lines[top].find('╮') else panic("no corner")) + 1

  var expected = cells(before, columns)
  for (figure, column, row) in figures_in(before) {
    if top <= row <= bottom and column < end and column + figure.size > start {
      for at in column..column + figure.size { expected[row][at] = ' ' }
    }
  }

  for row in top..=bottom {
    for column in start..end { expected[row][column] = lines[row][column] }
  }

  expect lines == expected
}

test "a dialog hides each figure whole or not at all, and changes nothing else beside it" {
  var preview = each(Scene.pictured, Scene.rejected, Scene.scrolled_back, Scene.cramped).preview()
  (key, rows) = (each("?", "r"), each(10, 14, 24))
  for columns in 40..=92 {
    before = preview.resize((columns, rows))
    expect_only_covered(before, preview.press(key), columns)
    expect preview.press(escape) == before
  }
}

test "the help can open straight after a reload that leaves fewer patterns" {
  var preview = Preview.new(long_figures, (80, each(3, 24)))
  _ = preview.press(down.repeat(6))
  save_design(dot_face)
  expect preview.press("r?").contains("Keys") and preview.app.selected == 0
}
