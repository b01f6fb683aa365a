// Shows the main screen and any dialog, and says what each key and timer does to the state.
import io
import extra/term_ui as ui
import ./app { App }
import ./design_file
import ./dialogs
import ./main_screen
import ./notice

// This runs several times for each key or timer. So it changes the state only inside a handler, and
// by storing the list's choice, which is the same until the user moves it.
pub fn show(edit app: App, path: Path) {
  // Reading a pipe or a device can wait for ever, and then no key would work, not even Ctrl-C.
  claim before io.read_text(file, _) {
    last io.stat(file) returned some(found) and found.kind == :file
  }

  claim never uses files except [io.stat, io.read_text]

  app.select(main_screen.show(app))
  notice.run_timer(edit app.notice)
  handle_keys(edit app, path)
  if dialogs.show(app) is some(answer) { handle_answer(edit app, path, answer) }
  if app.is_playing() and ui.every("beat", app.speed.beat) { app.beat() }
}

fn handle_keys(edit app: App, path: Path) {
  if ui.is_pressed(:char(' ')) { app.toggle_pause() }
  if ui.is_pressed(:char('+')) or ui.is_pressed(:char('=')) { app.speed_up() }
  if ui.is_pressed(:char('-')) { app.slow_down() }
  if ui.is_pressed(:left) { app.jump_to(app.elapsed() - 1) }
  if ui.is_pressed(:right) { app.jump_to(app.elapsed() + 1) }
  if ui.is_pressed(:char('s')) { app.jump_to(0) }
  if ui.is_pressed(:char('e')) { app.jump_to(app.total_minutes()) }
  if ui.is_pressed(:char('w')) { app.jump_to_worst() }
  if ui.is_pressed(:char('n')) { app.jump_to_next_crowded() }
  if ui.is_pressed(:char('b')) { app.switch_view() }
  if ui.is_pressed(:char('r')) { reload(edit app, path) }
  if ui.is_pressed(:char('?')) { app.notice = :dialog(:help) }
  if ui.is_pressed(:char('q')) { ui.quit() }
}

fn handle_answer(edit app: App, path: Path, answer: dialogs.Answer) {
  match answer {
    :close => app.notice = none
    :reload => reload(edit app, path)
    :quit => ui.quit()
  }
}

fn reload(edit app: App, path: Path) {
  claim design_file.load_again(path) called

  // A file that can't be loaded changes nothing but the notice that says so.
  claim if design_file.load_again failed _ {
    app.notice is some(:dialog(:not_reloaded(_))) and app.is_same_run(old app)
  }

  claim if last design_file.load_again returned loaded { app.is_reload_of(old app, loaded) }

  edited = design_file.load_again(path) catch e {
    app.notice = :dialog(:not_reloaded(e.message))
    return
  }

  app.reload(edited)
}
