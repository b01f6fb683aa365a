// The dialogs, and the screen behind them.
import extra/term_ui as ui
import extra/tui { Frame, Style }
import ./app { App }
import ./figures
import ./main_screen
import ./notice { Dialog }
import ./pattern_list

// What a key in a dialog asks for.
pub type Answer = close | reload | quit

const keys = [
  ("space", "pause or play"),
  ("+ -", "play faster or slower"),
  ("← →", "step a minute back or forward"),
  ("↑ ↓", "choose the pattern to watch"),
  ("w", "jump to the day's worst minute"),
  ("n", "jump to the next time too much is lit"),
  ("s e", "jump to the start or the end of the run"),
  ("b", "turn brightness and dimming off or on"),
  ("r", "reload the design"),
  ("q", "quit"),
]

// Shows the dialog that's open, if there is one. Call this after the main screen has been shown.
pub fn show(app: App) -> Answer? {
  some(:dialog(dialog)) = app.notice else return none
  backdrop(app, dialog)
  dialog_box(dialog)
}

fn dialog_box(dialog: Dialog) -> Answer? {
  match dialog {
    :help => help_box()
    :not_reloaded(message) => not_reloaded_box(message)
  }
}

fn help_box() -> Answer? {
  var answer: Answer? = none
  ui.dialog("help", "Keys", () => {
    for (key, action) in keys { ui.label("{key.pad_end(7)}{action}") }
    if ui.is_pressed(:escape, help: "close") or ui.is_pressed(:char('?')) { answer = :close }
    if ui.is_pressed(:char('q')) { answer = :quit }
    ui.key_help()
  })

  answer
}

fn not_reloaded_box(message: Str) -> Answer? {
  var answer: Answer? = none
  ui.dialog("reload", "Not reloaded", gap: 1, () => {
    ui.text(message, style: Style { color: :red })
    if ui.is_pressed(:char('r'), help: "try again") { answer = :reload }
    if ui.is_pressed(:escape, help: "keep the old one") { answer = :close }
    if ui.is_pressed(:char('q'), help: "quit") { answer = :quit }
    ui.key_help()
  })

  answer
}

// A dialog's edge mustn't leave part of a figure showing, but a widget can't tell where it is. So
// the main screen and the dialog are each drawn again, off the terminal, to find where they meet.
// The real main screen is then covered with its copy, less the figures that the dialog would cut.
fn backdrop(app: App, dialog: Dialog) {
  in_view = pattern_list.in_view()

  // The copy's list has the focus, but has to look as if the dialog had taken it.
  theme = ui.Theme { selection: ui.theme().inactive_selection }
  ui.overlay(:top_left, width: :fill, height: :fill, () => ui.canvas((edit frame) => {
    size = (frame.columns, frame.rows)
    frame = copy_of_main_screen(app, in_view, size, theme)
    erase_covered(edit frame, copy_of_dialog(dialog, size))
  }))
}

fn copy_of_main_screen(
  app: App,
  in_view: (Size, Size),
  size: (Int, Int),
  theme: ui.Theme,
) -> Frame {
  // A list only scrolls by following its selection. So if the real one has scrolled, the copy's is
  // first drawn alone, with the last of the patterns in view selected.
  (first, end) = in_view
  var session = ui.Session.new((size.0, end - first), theme)
  if 0 < first < end {
    _ = session.render((edit provider) => with ui.View = edit provider {
      _ = pattern_list.show(app.comparison.trials, end - 1)
    })
  }

  session.resize(size)
  session.render((edit provider) => with ui.View = edit provider { _ = main_screen.show(app) })
}

fn copy_of_dialog(dialog: Dialog, size: (Int, Int)) -> Frame {
  var session = ui.Session.new(size)
  session.render((edit provider) => with ui.View = edit provider { _ = dialog_box(dialog) })
}

// Blanks each figure that would stick out from behind a dialog. `dialog` has nothing else on it.
fn erase_covered(edit screen: Frame, dialog: Frame) {
  rows = screen.runs()
  for row, line in dialog.text().lines() {
    if line.is_blank() { continue }

    (start, end) = (line.size - line.trim_start().size, tui.display_width(line.trim_end()))
    var column = 0
    for run in rows[row] {
      var at = column
      for word in run.text.split(' ') {
        width = tui.display_width(word.trim_suffix(",").trim_suffix(":").trim_suffix("."))
        if figures.is_figure(word) and at < end and at + width > start {
          screen.put(at, row, " ".repeat(width), run.style)
        }

        at += tui.display_width(word) + 1
      }

      column += tui.display_width(run.text)
    }
  }
}
