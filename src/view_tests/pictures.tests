// The face and the heat map, and their colors.
import extra/tui
import ../brightness { Level }
import ../heat
import ../wear { full_wear }
import ./preview { Preview, clock_face, dot_face, left }

test "the face shows the time" {
  var preview = Preview.new(clock_face)
  shown = preview.press("e{left}")
  expect shown.contains("▀▀█ ▀▀█ ▄ █▀▀ █▀█")
  expect shown.contains("█▀▀ ▀▀█ ▄ ▀▀█ ▀▀█")
}

// Returns the colors on the heat map of a 29-pixel screen, apart from those of unlit pixels.
fn heat_colors(frame: tui.Frame) -> List<tui.Color> {
  var colors = List<tui.Color>()
  for row in frame.runs()[2..17] {
    var column = 0
    for run in row {
      if 31 <= column < 60 and run.style.color is :rgb(_, _, _) {
        colors.push_unique(run.style.color)
      }

      column += run.text.char_count()
    }
  }

  colors
}

test "the heat map grows, beside a list of the hottest pixels" {
  var preview = Preview.new(dot_face)
  expect heat_colors(preview.frame()).is_empty()
  expect preview.wait(1s).contains("14,14        60")
  expect heat_colors(preview.frame()) == [heat.ink(full_wear(60), full_wear(2880)).color]
  expect preview.press("e").contains("14,14     2,880")
  expect heat_colors(preview.frame()) == [heat.ink(full_wear(2880), full_wear(2880)).color]
}

// Returns the codes that a terminal of 16 colors is sent for the face's lit pixels.
fn lit_in_16_colors(level: Level) -> Text {
  var preview = Preview.new("screen 10\nicon at 3,4 brightness {level}%\n####\n####")
  lit = preview.frame().runs()[6].first_where(run => run.text.contains("█"))
    else panic("nothing is lit")
  tui.format_runs([lit], :ansi16)
}

test "in 16 colors, a dimmed pixel is neither bright white nor black" {
  expect lit_in_16_colors(100).contains("97")
  dimmed = lit_in_16_colors(each(99, 80, 77, 1))
  expect not dimmed.contains("97") and not dimmed.contains("30")
}
