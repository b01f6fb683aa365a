import system { FakeDisk }
import ./brightness { Level }
import ./screen { Diameter }
import ./view_tests/preview {
  Preview, RunMinute, Scene, cells, clock_face, dot_face, down, escape, figures_in, hottest,
  line_with, long_figures, night_example, right, runner_example, save_design, up,
}

with Fs, Disk, FileInfo = FakeDisk.new()

test "a large terminal zooms in" {
  expect Preview.new(clock_face, (140, 40)).press("").contains("██████  ██████")
}

test "a small terminal says what it lacks, and still shows the numbers" {
  var preview = Preview.new(dot_face, (79, 24))
  shown = preview.press("e")
  expect shown.contains("need 1 more column.") and shown.contains("14,14     2,880")
}

test "any size of terminal can be drawn" (columns: u8, rows: u8) {
  var preview = Preview.new(dot_face, (columns, rows))
  _ = preview.press(right)
}

test "? lists the keys until it's closed" {
  var preview = Preview.new(dot_face)
  expect preview.press("?").contains("jump to the start or the end of the run")
  expect preview.press(each("?", escape)).contains("? keys  q quit")
  expect not preview.press("").contains("jump to")
}

test "a screen of 16 pixels shows its shift in 80 by 24" {
  var preview = Preview.new("screen 16\nicon at 8,8\n#")
  expect preview.press("{right}{down}").contains("Face, shifted 1,0")
}

test "a year of crowded minutes fits in 80 columns" {
  var preview = Preview.new("screen 1\nicon at 0,0\n#", days: 365)
  expect preview.press("e").contains("525,600 so far")
}

type NameSize = Int where 1 <= it <= 18
type Spare = Int where 0 <= it <= 40

test "nothing is cut off in 80 by 24 or more" (
  diameter: Diameter,
  name_size: NameSize,
  spare_columns: Spare,
  spare_rows: Spare,
  level: Level,
) {
  text = """
    screen {diameter}
    limit 0%
    icon at {diameter / 2},{diameter / 2} brightness {level}%
      #
    pattern {"a".repeat(name_size)} every 1: {-(diameter / 3)},{-(diameter / 3)} 0,0
    pattern {"b".repeat(name_size)} every 1: -63,-63
    """
  size = (80 + spare_columns, 24 + spare_rows)
  var preview = Preview.new(text, size, 365)
  for key in ["", "e", down, down, down, down, down, "b", up, up, up, up, up, "?"] {
    expect not preview.press(key).contains("…")
  }
}

test "a rejection's picture says what room it lacks too" {
  shown = Preview.new("screen 29\nicon at 28,14\n#", (79, 24)).press(down)
  expect shown.contains("Rejected: sway") and shown.contains("need 1 more column.")
}

test "the dimmed example fits in 80 by 24, under every pattern and in both views" {
  var preview = Preview.new(night_example.utf8_lossy(), days: 7)
  for key in ["e", down, down, down, "b", up, up, up] {
    shown = preview.press(key)
    expect shown.contains("Face, shifted") and not shown.contains("…")
  }
}

test "the last row that fits of the hottest pixels or the legend is whole" {
  var preview = Preview.new(night_example.utf8_lossy(), (80, 14), days: 7)
  expect hottest(preview.press("sw")) == ["7,4 96", "8,4 96", "9,4 96", "10,4 96", "11,4 96"]
  _ = preview.resize((80, 12))
  expect hottest(preview.press("s{right.repeat(50)}")) == ["7,4 4", "8,4 4", "9,4 4"]
  _ = preview.resize((80, 19))
  expect line_with(preview.press("e"), "██ 50%").ends_with("50% 5,040")
}

test "in a narrow terminal, the worst minute and a rejection have whole figures or none" {
  var preview = Preview.new(runner_example.utf8_lossy(), days: 7)
  _ = preview.press("e")
  for columns in 40..80 {
    shown = preview.resize((columns, 24))
    for (row, whole) in [("Worst", "12.4% 07:08 15.5% 15% 8 56"), ("leap", "0,-5 11,4")] {
      for (figure, _, _) in figures_in(line_with(shown, row)) { expect whole.words().has(figure) }
    }
  }
}

test "the edge of a dialog doesn't leave part of a figure" {
  var preview = Preview.new(runner_example.utf8_lossy(), (60, 14), days: 7)
  shown = preview.press("e?")
  expect not shown.contains("│0,080") and not shown.contains("Lit 1│")
}

type SmallColumns = Int where 40 <= it <= 100
type SmallRows = Int where 10 <= it <= 25

fn expect_whole_figures(edit preview: Preview, whole: Set<Text>, columns: Int, rows: Int) {
  shown = preview.resize((columns, rows))
  lines = cells(shown, columns)

  // A request for room has two figures of its own.
  diameter = preview.app.design.face.screen.diameter
  pane_rows = rows - 4 - min(preview.app.comparison.trials.size, 5)
  lacking = ["{2 * diameter + 22 - columns}", "{diameter.ceil_div(2) + 1 - pane_rows}"]
  for (figure, column, row) in figures_in(shown) {
    expect whole.has(figure) or (1 <= row <= pane_rows and lacking.has(figure))
    expect lines[row].get(column + figure.size) != '…'
  }
}

test "in 40 by 10 or more, every figure is one that a large terminal shows" {
  var preview = each(Scene.all).preview()
  whole = preview.all_figures()
  for columns in 40..=80 {
    for rows in [10, 11, 12, 13, 14, 15, 16, 24] {
      expect_whole_figures(edit preview, whole, columns, rows)
    }
  }
}

test "figures are whole at any minute, under any pattern" (
  minute: RunMinute,
  presses: Spare,
  columns: SmallColumns,
  rows: SmallRows,
) {
  var preview = Preview.new(long_figures)
  preview.app.jump_to(minute)
  _ = preview.press(down.repeat(presses % 7))
  whole = preview.all_figures()
  expect_whole_figures(edit preview, whole, columns, rows)
}

// Returns what's listed beside the pictures, in the rows that they have.
fn sidebar_of(shown: Str) -> List<List<Char>> {
  lines = cells(shown, 200)[1..]
  start = shown.lines()[1].cut_text("Hottest").0.char_count()
  end = lines.find_where(line => line is ['L', 'i', 't', ..]) else panic("no share in {shown}")
  lines[..end].map(line => copy line[start..start + 18])
}

test "every row of the hottest pixels and the legend that has room is shown whole" {
  var preview = each(Scene.pictured, Scene.cramped).preview()
  whole = sidebar_of(preview.resize((200, 40)))
  for columns in [40, 41, 59, 80] {
    for rows in 10..=25 {
      expect sidebar_of(preview.resize((columns, rows))) == whole[..rows - 9]
    }
  }
}

fn expect_only_covered(before: Str, shown: Str, columns: Size) {
  lines = cells(shown, columns)
  top = lines.find_where(line => line.has('╭')) else panic("no dialog in {shown}")
  bottom = lines.find_where(line => line.has('╰')) else panic("no dialog in {shown}")
  start = lines[top].find('╭') else panic("no corner")
  end = (lines[top].find('╮') else panic("no corner")) + 1

  var expected = cells(before, columns)
  for (figure, column, row) in figures_in(before) {
    if top <= row <= bottom and column < end and column + figure.size > start {
      for at in column..column + figure.size { expected[row][at] = ' ' }
    }
  }

  for row in top..=bottom {
    for column in start..end { expected[row][column] = lines[row][column] }
  }

  expect lines == expected
}

test "a dialog hides each figure whole or not at all, and changes nothing else beside it" {
  var preview = each(Scene.pictured, Scene.rejected, Scene.scrolled_back, Scene.cramped).preview()
  (key, rows) = (each("?", "r"), each(10, 14, 24))
  for columns in 40..=92 {
    before = preview.resize((columns, rows))
    expect_only_covered(before, preview.press(key), columns)
    expect preview.press(escape) == before
  }
}

test "the help can open straight after a reload that leaves fewer patterns" {
  var preview = Preview.new(long_figures, (80, each(3, 24)))
  _ = preview.press(down.repeat(6))
  save_design(dot_face)
  expect preview.press("r?").contains("Keys") and preview.app.selected == 0
}
