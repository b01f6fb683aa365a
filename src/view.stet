// What the terminal shows, and what each key does.
import extra/term_ui as ui
import ./app { App }
import ./picture

// This runs again after every key or timer, so it changes the state only inside a handler.
pub fn show(edit app: App) {
  ui.label("Face")
  ui.canvas((edit frame) => picture.draw(edit frame, app.screen, 1, _ => picture.unlit))
  if ui.is_pressed(:char('q'), help: "quit") { ui.quit() }
  ui.key_help()
}
