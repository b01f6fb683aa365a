// Reloading the design, and the notice that says how that went.
import io
import system { FakeDisk }
import ../helpers { each_wrong_dimming }
import ./model { Step, expect_model_agrees }
import ./preview {
  Preview, clock_face, dot_face, escape, peak_of, plain_dot, quarter_dot, save_design,
}

with Fs, Disk, FileInfo = FakeDisk.new()

test "r reloads the design, and judges its patterns again" {
  var preview = Preview.new(dot_face)
  expect not preview.press("e").contains("rejected")
  save_design("screen 29\nicon at 28,14\n#")
  shown = preview.press("r")
  expect shown.contains("Reloaded") and shown.contains("sway       rejected")
  expect shown.contains("28,14     2,880") and not shown.contains("14,14")
  expect preview.wait(3s).contains("r reload")
}

test "a reload plays on under the same pattern, whether or not the file is broken" {
  expect_model_agrees([
    :watch_last,
    :press(:faster),
    :press(:wait),
    each(Step.save_broken, Step.save(:second)),
    :press(:reload),
    :press(:wait),
  ])
}

test "a reload keeps the undimmed view, and the dimmed one is then the new design's" {
  var preview = Preview.new(quarter_dot, days: 1)
  _ = preview.press("eb")
  save_design(quarter_dot.replace("25%", "50%"))
  shown = preview.press("r")
  expect shown.contains("undimmed") and peak_of(shown, "still") == "1,440"
  expect peak_of(preview.press("b"), "still") == "720"
}

test "a broken or missing file changes nothing, and can be tried again" {
  var preview = Preview.new(dot_face)
  before = preview.press("e")
  expect preview.press("r").contains("my.face: no such file")
  save_design("screen 29\nicon at 3")
  expect preview.press("r").contains("my.face: line 2: expected X,Y")
  expect preview.press(escape) == before

  _ = preview.press("r")
  save_design("screen 29\nicon at 9,9\n#")
  expect preview.press("r").contains("9,9       2,880")
}

test "a wrong brightness or dim changes nothing but the notice" {
  var preview = Preview.new(quarter_dot, days: 1)
  before = preview.press(each("e", "eb"))
  save_design("{quarter_dot}\n{each_wrong_dimming()}")
  expect preview.press("r").contains("my.face: line 4: expected")
  expect preview.press(escape) == before
}

test "a folder in the file's place changes nothing but the notice" {
  var preview = Preview.new(plain_dot)
  before = preview.press("e")
  io.make_folders("my.face")
  expect preview.press("r").contains("my.face: only a plain file can be reloaded")
  expect preview.press(escape) == before
}

test "a file that isn't UTF-8 isn't reloaded" {
  Fs.files["my.face"] = concat(["screen 9\n// ", [0xFF]])
  expect Preview.new(plain_dot).press("r").contains("my.face: it isn't UTF-8 text")
}

test "the notice doesn't come back after the help has replaced it" {
  save_design(plain_dot)
  var preview = Preview.new(plain_dot)
  expect preview.press("sr").contains("Reloaded")
  _ = preview.press("?")
  shown = preview.press("?")
  expect shown.lines()[23].starts_with("space pause") and not shown.contains("Reloaded")
  for _ in 0..30 { expect preview.wait(100ms) == shown }
}

test "a second reload restarts the notice" {
  save_design(clock_face)
  var preview = Preview.new(clock_face)
  _ = preview.press("er")
  expect preview.wait(1800ms).contains("Reloaded")
  _ = preview.press("r")
  expect preview.wait(1500ms).contains("Reloaded")
  expect not preview.wait(1500ms).contains("Reloaded")
}

// The session's clock stands still while it handles a key, as the real one's does. So the time that
// a reload takes has passed by the next frame.
test "the time that a reload takes isn't taken from its notice" {
  save_design(clock_face)
  var preview = Preview.new(clock_face)
  _ = preview.press("er")
  preview.session.advance(each(1400ms, 8s))
  expect preview.press("").contains("Reloaded") and preview.wait(1500ms).contains("Reloaded")
  expect not preview.wait(1500ms).contains("Reloaded")
}

type Tenths = Int where 0 <= it <= 30

// `reload` says how long its work takes. `glance_and_reload` first opens and closes the help.
type NoticeStep = reload(Tenths) | wait(Tenths) | pause | view | glance_and_reload

// After these steps, it watches until any notice should have gone.
fn expect_notice_times(steps: [NoticeStep]) {
  save_design(quarter_dot)
  var preview = Preview.new(quarter_dot)

  // The tenths of a second since the last reload's result was drawn.
  var age: Int? = none
  for step in List.filled_by(steps.size + 21, index => steps.get(index) else NoticeStep.wait(1)) {
    shown = match step {
      :reload(_) => preview.press("r")
      :glance_and_reload => preview.press("??r")
      :wait(tenths) => preview.wait(100ms * tenths)
      :pause => preview.press(" ")
      :view => preview.press("b")
    }

    if step is :reload(tenths) { preview.session.advance(100ms * tenths) }
    if step is :reload(_) | :glance_and_reload { age = 0 }
    if step is :wait(tenths) { age = age.map(before => before + tenths) }
    if age != 20 {
      expect shown.contains("Reloaded") == (age is some(tenths) and tenths < 20)
    }
  }
}

test "the notice is there for 2 seconds from when the last reload was drawn" (
  steps: [NoticeStep; 6],
) {
  expect_notice_times(steps)
}

test "a reload that was waiting behind a slow one has its own 2 seconds" {
  second: NoticeStep = each(:reload(30), :glance_and_reload)
  expect_notice_times([each(:pause, :view), :reload(30), second])
}
