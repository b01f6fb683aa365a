// What the terminal shows, and what each key does.
import io
import extra/term_ui as ui
import extra/tui { Style }
import ./app { App }
import ./clock
import ./design_file
import ./figures
import ./notice
import ./panes
import ./pattern_list
import ./timeline

const bold = Style { bold: true }
const dim = Style { dim: true }

const key_summary = "space pause  +/- speed  ←→ step  ↑↓ pattern  w worst  r reload  ? keys  q quit"

const keys = [
  ("space", "pause or play"),
  ("+ -", "play faster or slower"),
  ("← →", "step a minute back or forward"),
  ("↑ ↓", "choose the pattern to watch"),
  ("w", "jump to the day's worst minute"),
  ("n", "jump to the next time too much is lit"),
  ("s e", "jump to the start or the end of the run"),
  ("b", "turn brightness and dimming off or on"),
  ("r", "reload the design"),
  ("q", "quit"),
]

// This runs again after every key or timer, so it changes the state only inside a handler.
pub fn show(edit app: App, path: Path) {
  // Reading a pipe or a device can wait for ever, and then no key would work, not even Ctrl-C.
  claim before io.read_text(file, _) {
    last io.stat(file) returned some(found) and found.kind == :file
  }

  claim never uses files except [io.stat, io.read_text]

  main_screen(edit app)
  notice.run_timer(edit app.notice)
  handle_keys(edit app, path)
  if app.notice is some(:help | :not_reloaded(_)) { backdrop(edit app, path) }
  dialog(edit app, path)
  if app.is_playing() and ui.every("beat", app.speed.beat) { app.beat() }
}

fn main_screen(edit app: App) {
  clock_line(app)
  panes.show(app)
  timeline.show(app)
  pattern_list.show(edit app)
  status_line(app)
}

fn dialog(edit app: App, path: Path) {
  if app.notice == :help { help_dialog(edit app) }
  if app.notice is some(:not_reloaded(message)) { reload_dialog(edit app, path, message) }
}

// Covers the main screen with a copy that lacks the figures which the dialog would cut. A widget
// can't tell where it is, so both are drawn off the screen to find out.
fn backdrop(edit app: App, path: Path) {
  // Selecting the lowest row that's in view scrolls the copy's list as far as the real one. The
  // last round puts the selection back.
  selections: List<Size> = if pattern_list.scrolled_to() is some(lowest) {
    [lowest, app.selected]
  } else {
    [app.selected]
  }

  theme = ui.Theme { selection: ui.theme().inactive_selection }
  ui.overlay(:top_left, width: :fill, height: :fill, () => ui.canvas((edit frame) => {
    size = (frame.columns, frame.rows)
    var session = ui.Session.new(size, theme), front = ui.Session.new(size)
    for index in selections {
      app.select(index)
      frame =
        session.render((edit provider) => with ui.View = edit provider { main_screen(edit app) })
    }

    figures.erase_covered(edit frame, front.render((edit provider) => with ui.View = edit provider {
      dialog(edit app, path)
    }))
  }))
}

fn handle_keys(edit app: App, path: Path) {
  if ui.is_pressed(:char(' ')) { app.toggle_pause() }
  if ui.is_pressed(:char('+')) or ui.is_pressed(:char('=')) { app.speed_up() }
  if ui.is_pressed(:char('-')) { app.slow_down() }
  if ui.is_pressed(:left) { app.jump_to(app.elapsed() - 1) }
  if ui.is_pressed(:right) { app.jump_to(app.elapsed() + 1) }
  if ui.is_pressed(:char('s')) { app.jump_to(0) }
  if ui.is_pressed(:char('e')) { app.jump_to(app.total_minutes()) }
  if ui.is_pressed(:char('w')) { app.jump_to_worst() }
  if ui.is_pressed(:char('n')) { app.jump_to_next_crowded() }
  if ui.is_pressed(:char('b')) { app.switch_view() }
  if ui.is_pressed(:char('r')) { reload(edit app, path) }
  if ui.is_pressed(:char('?')) { app.notice = :help }
  if ui.is_pressed(:char('q')) { ui.quit() }
}

fn help_dialog(edit app: App) {
  ui.dialog("help", "Keys", () => {
    for (key, action) in keys { ui.label("{key.pad_end(7)}{action}") }
    if ui.is_pressed(:escape, help: "close") or ui.is_pressed(:char('?')) { app.notice = none }
    if ui.is_pressed(:char('q')) { ui.quit() }
    ui.key_help()
  })
}

fn reload(edit app: App, path: Path) {
  claim design_file.load_again(path) called

  // A file that can't be loaded changes nothing but the notice that says so.
  claim if design_file.load_again failed _ {
    app.notice is some(:not_reloaded(_)) and app.is_same_run(old app)
  }

  claim if last design_file.load_again returned loaded { app.is_reload_of(old app, loaded) }

  edited = design_file.load_again(path) catch e {
    app.notice = :not_reloaded(e.message)
    return
  }

  app.reload(edited)
}

fn reload_dialog(edit app: App, path: Path, message: Str) {
  ui.dialog("reload", "Not reloaded", gap: 1, () => {
    ui.text(message, style: Style { color: :red })
    if ui.is_pressed(:char('r'), help: "try again") { reload(edit app, path) }
    if ui.is_pressed(:escape, help: "keep the old one") { app.notice = none }
    if ui.is_pressed(:char('q'), help: "quit") { ui.quit() }
    ui.key_help()
  })
}

fn status_line(app: App) {
  if app.notice is some(:reloaded(_)) {
    ui.label("Reloaded. The wear so far has been counted again.", style: Style { color: :green })
  } else {
    ui.label(key_summary, style: dim)
  }
}

fn clock_line(app: App) {
  time = if app.is_finished() { "24:00" } else { clock.format(app.time_of_day()) }
  state = if app.is_finished() { "finished" } else if app.is_paused { "paused" } else { "playing" }
  ui.row(gap: 2, () => {
    ui.label("Day {app.day() + 1} of {app.days}, {time}", style: bold, width: :fixed(21))
    ui.label("{state}, {app.speed.title}", width: :fixed(19))
    ui.progress_bar(app.elapsed(), app.total_minutes(), style: dim)
    if app.is_undimmed {
      ui.label("undimmed", style: Style { color: :yellow, bold: true })
    }
  })
}
