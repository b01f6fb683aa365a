// The keys that play, pause, step and quit.
import system { FakeDisk }
import ./preview { Preview, clock_face, dot_face, left, plain_dot, right }

with Fs, Disk, FileInfo = FakeDisk.new()

test "the face plays at an hour a second, until it's paused" {
  var preview = Preview.new(clock_face)
  expect preview.wait(1s).contains("Day 1 of 2, 01:00")
  expect preview.press(" ").contains("paused")
  expect preview.wait(1s).contains("Day 1 of 2, 01:00")
}

test "+ and - change the speed" {
  var preview = Preview.new(clock_face)
  expect preview.press("++").contains("playing, 1 day/s")
  expect preview.wait(1s).contains("Day 2 of 2, 00:00")
  expect preview.press("---").contains("playing, 10 min/s")
  expect preview.wait(1s).contains("Day 2 of 2, 00:10")
}

test "= does what + does" {
  var preview = Preview.new(plain_dot)
  expect preview.press("s=").contains("paused, 6 hours/s")
  expect preview.press("==").contains("paused, 1 day/s")
}

test "keys step by a minute, and go to the start and the end" {
  var preview = Preview.new(clock_face)
  expect preview.press("e").contains("Day 2 of 2, 24:00      finished")
  expect preview.press(left).contains("Day 2 of 2, 23:59      paused")
  expect preview.press("s{right}{right}").contains("Day 1 of 2, 00:02")
}

test "q quits from the face and from both dialogs" {
  var preview = Preview.new(dot_face)
  _ = preview.press(each("", "?", "r"))
  expect not preview.session.has_quit()
  _ = preview.press("q")
  expect preview.session.has_quit()
}
