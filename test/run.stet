// Types into the built program, PROGRAM, on a terminal of its own, and checks what it draws.
import exec
import file_details
import io
import net
import settings
import tasks
import extra/tui

// Plays the program's output on `screen`, which is a terminal emulator, until that shows `text`.
fn wait_for(terminal: net.Conn, edit screen: tui.Pane, text: Str) {
  while not screen.frame(0).text().contains(text) {
    output = tasks.limit_waits(10s, () => terminal.next()) catch _ { none }
    _ = screen.push(output else panic("it didn't show {text}, but {screen.frame(0).text()}"))
  }
}

fn main() {
  program = settings.program("PROGRAM") else panic("PROGRAM isn't set")
  options = exec.Start {
    input: :terminal,
    output: :terminal,
    rows: 24,
    columns: 80,
    input_permit: exec.any_input(),
  }

  io.save("my.face", "screen 29\ndigits HH:MM at 6,12\n")
  :started(child) = exec.start("{program} my.face", options) else panic("it didn't start")
  terminal = Exec.stream(child, :input) else panic("it has no terminal")
  var screen = tui.Pane.new(80, 24, 0)
  wait_for(terminal, edit screen, "playing")
  terminal.add("w".bytes)
  wait_for(terminal, edit screen, "08:08      paused")

  // Like most editors, this replaces the file with a new one.
  io.save("my.face", "screen 5\nicon at 4,2\n#\n")
  terminal.add("r".bytes)
  wait_for(terminal, edit screen, "sway       rejected")
  terminal.add("e".bytes)
  wait_for(terminal, edit screen, "4,2      10,080")

  // Reading a pipe would wait for a writer, and no key would work meanwhile.
  io.remove("my.face")
  file_details.make_pipe("my.face", 0x180)
  terminal.add("r".bytes)
  wait_for(terminal, edit screen, "only a plain file can be reloaded")
  terminal.add("q".bytes)

  // Read to the end, since it can't end while the terminal's buffer is full.
  while tasks.limit_waits(10s, () => terminal.next()) is not none {}
  if not exec.wait_for_end(child) is :exited(0) { panic("it didn't end cleanly") }
}
