import ./design

const clock_face = """
  screen 29
  digits HH:MM at 6,12
  """

// The view, on a terminal that the test types into.
type Preview { app: App, session: ui.Session }

fn Preview.new(text: Str, size: (Int, Int) = (80, 24)) -> Preview {
  var preview = Preview { app: App.new(design.parse(text), 2), session: ui.Session.new(size) }
  _ = preview.frame()
  preview
}

fn Preview.frame(edit self) -> tui.Frame {
  @session.render((edit provider) => with ui.View = edit provider { show(edit @app) })
}

// Returns the text on the terminal after these keys.
fn Preview.press(edit self, keys: Str) -> Text {
  @session.send_keys(keys)
  @frame().text()
}

fn Preview.wait(edit self, time: Duration) -> Text {
  for _ in 0..time.ms() / 50 {
    @session.advance(50ms)
    _ = @frame()
  }

  @frame().text()
}

const left = "\x1b[D"
const right = "\x1b[C"

test "the face plays at an hour a second, until it's paused" {
  var preview = Preview.new(clock_face)
  expect preview.wait(1s).contains("Day 1 of 2, 01:00")
  expect preview.press(" ").contains("paused")
  expect preview.wait(1s).contains("Day 1 of 2, 01:00")
}

test "+ and - change the speed" {
  var preview = Preview.new(clock_face)
  expect preview.press("++").contains("playing, 1 day/s")
  expect preview.wait(1s).contains("Day 2 of 2, 00:00")
  expect preview.press("---").contains("playing, 10 min/s")
  expect preview.wait(1s).contains("Day 2 of 2, 00:10")
}

test "keys step by a minute, and go to the start and the end" {
  var preview = Preview.new(clock_face)
  expect preview.press("e").contains("Day 2 of 2, 24:00      finished")
  expect preview.press(left).contains("Day 2 of 2, 23:59      paused")
  expect preview.press("s{right}{right}").contains("Day 1 of 2, 00:02")
}

test "the face shows the time" {
  var preview = Preview.new(clock_face)
  shown = preview.press("e{left}")
  expect shown.contains("▀▀█ ▀▀█ ▄ █▀▀ █▀█")
  expect shown.contains("█▀▀ ▀▀█ ▄ ▀▀█ ▀▀█")
}
