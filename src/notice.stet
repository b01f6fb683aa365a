// What the user is being told, and for how long.
import extra/term_ui as ui

// A dialog stays until it's closed. `reloaded` takes the bottom line for a while.
pub type Notice = dialog(Dialog) | reloaded(is_drawn: Bool)
pub type Dialog = help | not_reloaded(Text)

pub const just_reloaded = Notice.reloaded(is_drawn: false)
const time_shown = 2s

// Ends a reload's notice once it's been on the screen for `time_shown`. Call this in every pass.
//
// A timer counts from the key, so it would include the reload's work. Instead the time starts at a
// short timer, which can't fire until the result has been drawn. A change of delay makes a new
// timer, so each reload starts the time again.
pub fn run_timer(edit notice: Notice?) {
  some(:reloaded(is_drawn)) = notice else return
  if ui.after("reloaded", if is_drawn { time_shown } else { 1ms }) {
    notice = if is_drawn { none } else { :reloaded(is_drawn: true) }
  }
}
