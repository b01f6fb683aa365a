// Everything on the terminal but a dialog, from top to bottom.
import extra/term_ui as ui
import extra/tui { Style }
import ./app { App }
import ./clock
import ./panes
import ./pattern_list
import ./timeline

const bold = Style { bold: true }
const muted = Style { dim: true }

const key_summary = "space pause  +/- speed  ←→ step  ↑↓ pattern  w worst  r reload  ? keys  q quit"

// Returns the pattern that the user has chosen in the list.
pub fn show(app: App) -> Size {
  clock_line(app)
  panes.show(app)
  timeline.show(app)
  chosen = pattern_list.show(app.comparison.trials, app.selected)
  status_line(app)
  chosen
}

fn clock_line(app: App) {
  time = if app.is_finished() { "24:00" } else { clock.format(app.time_of_day()) }
  state = if app.is_finished() { "finished" } else if app.is_paused { "paused" } else { "playing" }
  ui.row(gap: 2, () => {
    ui.label("Day {app.day() + 1} of {app.days}, {time}", style: bold, width: :fixed(21))
    ui.label("{state}, {app.speed.title}", width: :fixed(19))
    ui.progress_bar(app.elapsed(), app.total_minutes(), style: muted)
    if app.is_undimmed {
      ui.label("undimmed", style: Style { color: :yellow, bold: true })
    }
  })
}

fn status_line(app: App) {
  if app.notice is some(:reloaded(_)) {
    ui.label("Reloaded. The wear so far has been counted again.", style: Style { color: :green })
  } else {
    ui.label(key_summary, style: muted)
  }
}
