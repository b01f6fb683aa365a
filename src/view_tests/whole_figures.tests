// A small terminal shows each number, time and place whole, or not at all.
import ./preview {
  Preview, RunMinute, Scene, cells, down, figures_in, hottest, line_with, long_figures,
  night_example, right, runner_example,
}

test "the last row that fits of the hottest pixels or the legend is whole" {
  var preview = Preview.new(night_example.utf8_lossy(), (80, 14), days: 7)
  expect hottest(preview.press("sw")) == ["7,4 96", "8,4 96", "9,4 96", "10,4 96", "11,4 96"]
  _ = preview.resize((80, 12))
  expect hottest(preview.press("s{right.repeat(50)}")) == ["7,4 4", "8,4 4", "9,4 4"]
  _ = preview.resize((80, 19))
  expect line_with(preview.press("e"), "██ 50%").ends_with("50% 5,040")
}

// Returns what's listed beside the pictures, in the rows that they have.
fn sidebar_of(shown: Str) -> List<List<Char>> {
  lines = cells(shown, 200)[1..]
  start = shown.lines()[1].cut_text("Hottest").0.char_count()
  end = lines.find_where(line => line is ['L', 'i', 't', ..]) else panic("no share in {shown}")
  lines[..end].map(line => copy line[start..start + 18])
}

test "every row of the hottest pixels and the legend that has room is shown whole" {
  var preview = each(Scene.pictured, Scene.cramped).preview()
  whole = sidebar_of(preview.resize((200, 40)))
  for columns in [40, 41, 59, 80] {
    for rows in 10..=25 {
      expect sidebar_of(preview.resize((columns, rows))) == whole[..rows - 9]
    }
  }
}

test "in a narrow terminal, the worst minute and a rejection have whole figures or none" {
  var preview = Preview.new(runner_example.utf8_lossy(), days: 7)
  _ = preview.press("e")
  for columns in 40..80 {
    shown = preview.resize((columns, 24))
    for (row, whole) in [("Worst", "12.4% 07:08 15.5% 15% 8 56"), ("leap", "0,-5 11,4")] {
      for (figure, _, _) in figures_in(line_with(shown, row)) { expect whole.words().has(figure) }
    }
  }
}

fn expect_whole_figures(edit preview: Preview, whole: Set<Text>, columns: Int, rows: Int) {
  shown = preview.resize((columns, rows))
  lines = cells(shown, columns)

  // A request for room has two figures of its own.
  diameter = preview.app.design.face.screen.diameter
  pane_rows = rows - 4 - min(preview.app.comparison.trials.size, 5)
  lacking = ["{2 * diameter + 22 - columns}", "{diameter.ceil_div(2) + 1 - pane_rows}"]
  for (figure, column, row) in figures_in(shown) {
    expect whole.has(figure) or (1 <= row <= pane_rows and lacking.has(figure))
    expect lines[row].get(column + figure.size) != '…'
  }
}

test "in 40 by 10 or more, every figure is one that a large terminal shows" {
  var preview = each(Scene.all).preview()
  whole = preview.all_figures()
  for columns in 40..=80 {
    for rows in [10, 11, 12, 13, 14, 15, 16, 24] {
      expect_whole_figures(edit preview, whole, columns, rows)
    }
  }
}

type SmallColumns = Int where 40 <= it <= 100
type SmallRows = Int where 10 <= it <= 25
type Presses = Int where 0 <= it <= 40

test "figures are whole at any minute, under any pattern" (
  minute: RunMinute,
  presses: Presses,
  columns: SmallColumns,
  rows: SmallRows,
) {
  var preview = Preview.new(long_figures)
  preview.app.jump_to(minute)
  _ = preview.press(down.repeat(presses % 7))
  whole = preview.all_figures()
  expect_whole_figures(edit preview, whole, columns, rows)
}
