// Text that has figures in it: numbers, times and places. Part of a figure reads as another one, so
// where there's no room, a figure is left out whole. Any word with a digit counts as one.
import extra/term_ui as ui
import extra/tui { Style }

pub fn is_figure(word: Str) -> Bool { word.bytes.any(byte => byte.is_digit()) }

// Cuts text that's too wide, and ends it in an ellipsis. That never touches a figure, even a whole
// one, which would then look cut.
pub fn shorten(text: Str, columns: Size) -> Text {
  if tui.display_width(text) <= columns { return text }

  cut = tui.truncate(text, columns)
  last_word = if cut.find_last(' ') is some(space) { space + 1 } else { 0 }
  if cut.is_empty() or not is_figure(text[last_word..].cut(' ').0) { return cut }
  "{text[..last_word]}…"
}

// Takes the same room as `ui.label`.
pub fn label(text: Str, style: Style = Style {}) {
  ui.canvas(
    width: :at_most(tui.display_width(text)),
    height: :fixed(1),
    (edit frame) => frame.put(0, 0, shorten(text.trim_end(), frame.columns), style),
  )
}

// Wraps like `ui.text`, and fills the room that's left.
pub fn paragraph(text: Str) {
  ui.canvas((edit frame) => {
    rows = tui.wrap([tui.Run { text }], frame.columns)
    for row, runs in rows.first_items(frame.rows) {
      line = runs.map(run => run.text).join("")
      ending = if row + 1 == frame.rows and rows.size > frame.rows { " …" } else { "" }
      frame.put(0, row, shorten("{line.trim_end()}{ending}", frame.columns), Style {})
    }
  })
}

test "words are cut anywhere, and figures only before they begin" {
  expect [0, 1, 4, 7, 9, 11, 12, 15, 16].map(columns => shorten("shift 0,-5 fails", columns)) == [
    "", "…", "shi…", "shift …", "shift …", "shift …", "shift 0,-5 …", "shift 0,-5 fai…",
    "shift 0,-5 fails",
  ]
}
