// The list of keys, and what any dialog does to the screen behind it.
import system { FakeDisk }
import ./preview {
  Preview, Scene, cells, dot_face, down, escape, figures_in, long_figures, runner_example,
  save_design,
}

with Fs, Disk, FileInfo = FakeDisk.new()

test "? lists the keys until it's closed" {
  var preview = Preview.new(dot_face)
  expect preview.press("?").contains("jump to the start or the end of the run")
  expect preview.press(each("?", escape)).contains("? keys  q quit")
  expect not preview.press("").contains("jump to")
}

test "the edge of a dialog doesn't leave part of a figure" {
  var preview = Preview.new(runner_example.utf8_lossy(), (60, 14), days: 7)
  shown = preview.press("e?")
  expect not shown.contains("│0,080") and not shown.contains("Lit 1│")
}

fn expect_only_covered(before: Str, shown: Str, columns: Size) {
  lines = cells(shown, columns)
  top = lines.find_where(line => line.has('╭')) else panic("no dialog in {shown}")
  bottom = lines.find_where(line => line.has('╰')) else panic("no dialog in {shown}")
  start = lines[top].find('╭') else panic("no corner")
  end = (lines[top].find('╮') else panic("no corner")) + 1

  var expected = cells(before, columns)
  for (figure, column, row) in figures_in(before) {
    if top <= row <= bottom and column < end and column + figure.size > start {
      for at in column..column + figure.size { expected[row][at] = ' ' }
    }
  }

  for row in top..=bottom {
    for column in start..end { expected[row][column] = lines[row][column] }
  }

  expect lines == expected
}

test "a dialog hides each figure whole or not at all, and changes nothing else beside it" {
  var preview = each(Scene.pictured, Scene.rejected, Scene.scrolled_back, Scene.cramped).preview()
  (key, rows) = (each("?", "r"), each(10, 14, 24))
  for columns in 40..=92 {
    before = preview.resize((columns, rows))
    expect_only_covered(before, preview.press(key), columns)
    expect preview.press(escape) == before
  }
}

test "the help can open straight after a reload that leaves fewer patterns" {
  var preview = Preview.new(long_figures, (80, each(3, 24)))
  _ = preview.press(down.repeat(6))
  save_design(dot_face)
  expect preview.press("r?").contains("Keys") and preview.app.selected == 0
}

test "the help can open after a reload has shortened a list that has no room to be drawn" {
  var preview = Preview.new(long_figures)
  _ = preview.press(down.repeat(6))
  _ = preview.resize((80, each(0, 3)))
  save_design(dot_face)
  _ = preview.press("r?")
  expect preview.resize((80, 24)).contains("Keys") and preview.app.selected == 0
}
