// What the terminal shows, and what each key does.
import io
import extra/term_ui as ui
import extra/tui { Style }
import ./app { App }
import ./design_file
import ./figures
import ./main_screen
import ./notice
import ./pattern_list

const keys = [
  ("space", "pause or play"),
  ("+ -", "play faster or slower"),
  ("← →", "step a minute back or forward"),
  ("↑ ↓", "choose the pattern to watch"),
  ("w", "jump to the day's worst minute"),
  ("n", "jump to the next time too much is lit"),
  ("s e", "jump to the start or the end of the run"),
  ("b", "turn brightness and dimming off or on"),
  ("r", "reload the design"),
  ("q", "quit"),
]

// This runs several times for each key or timer. So it changes the state only inside a handler, and
// by storing the list's choice, which is the same until the user moves it.
pub fn show(edit app: App, path: Path) {
  // Reading a pipe or a device can wait for ever, and then no key would work, not even Ctrl-C.
  claim before io.read_text(file, _) {
    last io.stat(file) returned some(found) and found.kind == :file
  }

  claim never uses files except [io.stat, io.read_text]

  app.select(main_screen.show(app))
  notice.run_timer(edit app.notice)
  handle_keys(edit app, path)
  if app.notice is some(:help | :not_reloaded(_)) { backdrop(edit app, path) }
  dialog(edit app, path)
  if app.is_playing() and ui.every("beat", app.speed.beat) { app.beat() }
}

fn dialog(edit app: App, path: Path) {
  if app.notice == :help { help_dialog(edit app) }
  if app.notice is some(:not_reloaded(message)) { reload_dialog(edit app, path, message) }
}

// Covers the main screen with a copy that lacks the figures which the dialog would cut. A widget
// can't tell where it is, so both are drawn off the screen to find out.
fn backdrop(edit app: App, path: Path) {
  in_view = pattern_list.in_view()
  theme = ui.Theme { selection: ui.theme().inactive_selection }
  ui.overlay(:top_left, width: :fill, height: :fill, () => ui.canvas((edit frame) => {
    size = (frame.columns, frame.rows)
    frame = copy_of_main_screen(app, in_view, size, theme)
    var front = ui.Session.new(size)
    figures.erase_covered(edit frame, front.render((edit provider) => with ui.View = edit provider {
      dialog(edit app, path)
    }))
  }))
}

fn copy_of_main_screen(
  app: App,
  in_view: (Size, Size),
  size: (Int, Int),
  theme: ui.Theme,
) -> tui.Frame {
  // A list only scrolls by following its selection. So if the real one has scrolled, the copy's is
  // first drawn alone, with the last of the patterns in view selected.
  (first, end) = in_view
  var session = ui.Session.new((size.0, end - first), theme)
  if 0 < first < end {
    _ = session.render((edit provider) => with ui.View = edit provider {
      _ = pattern_list.show(app.comparison.trials, end - 1)
    })
  }

  session.resize(size)
  session.render((edit provider) => with ui.View = edit provider { _ = main_screen.show(app) })
}

fn handle_keys(edit app: App, path: Path) {
  if ui.is_pressed(:char(' ')) { app.toggle_pause() }
  if ui.is_pressed(:char('+')) or ui.is_pressed(:char('=')) { app.speed_up() }
  if ui.is_pressed(:char('-')) { app.slow_down() }
  if ui.is_pressed(:left) { app.jump_to(app.elapsed() - 1) }
  if ui.is_pressed(:right) { app.jump_to(app.elapsed() + 1) }
  if ui.is_pressed(:char('s')) { app.jump_to(0) }
  if ui.is_pressed(:char('e')) { app.jump_to(app.total_minutes()) }
  if ui.is_pressed(:char('w')) { app.jump_to_worst() }
  if ui.is_pressed(:char('n')) { app.jump_to_next_crowded() }
  if ui.is_pressed(:char('b')) { app.switch_view() }
  if ui.is_pressed(:char('r')) { reload(edit app, path) }
  if ui.is_pressed(:char('?')) { app.notice = :help }
  if ui.is_pressed(:char('q')) { ui.quit() }
}

fn help_dialog(edit app: App) {
  ui.dialog("help", "Keys", () => {
    for (key, action) in keys { ui.label("{key.pad_end(7)}{action}") }
    if ui.is_pressed(:escape, help: "close") or ui.is_pressed(:char('?')) { app.notice = none }
    if ui.is_pressed(:char('q')) { ui.quit() }
    ui.key_help()
  })
}

fn reload(edit app: App, path: Path) {
  claim design_file.load_again(path) called

  // A file that can't be loaded changes nothing but the notice that says so.
  claim if design_file.load_again failed _ {
    app.notice is some(:not_reloaded(_)) and app.is_same_run(old app)
  }

  claim if last design_file.load_again returned loaded { app.is_reload_of(old app, loaded) }

  edited = design_file.load_again(path) catch e {
    app.notice = :not_reloaded(e.message)
    return
  }

  app.reload(edited)
}

fn reload_dialog(edit app: App, path: Path, message: Str) {
  ui.dialog("reload", "Not reloaded", gap: 1, () => {
    ui.text(message, style: Style { color: :red })
    if ui.is_pressed(:char('r'), help: "try again") { reload(edit app, path) }
    if ui.is_pressed(:escape, help: "keep the old one") { app.notice = none }
    if ui.is_pressed(:char('q'), help: "quit") { ui.quit() }
    ui.key_help()
  })
}
