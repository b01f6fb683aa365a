// Comments among an icon's lines.
import system { FakeDisk }
import ./preview { Preview, escape, hottest, line_with, save_design }

with Fs, Disk, FileInfo = FakeDisk.new()

// A design with `comment` in place of its second `icon` line. `mark` goes before that icon's rows.
fn second_icon(comment: Str, mark: Str = "") -> Text {
  "screen 12\nicon at 3,4\n  ####\n\n{comment}\n{mark}  ##\n{mark}  ##"
}

test "the rows of an icon that's commented out are refused, unless they're commented out too" {
  comment = each("// icon at 4,8 during 06:00-07:00", "//icon at 4,8", "  // icon at 4,8")
  var preview = Preview.new(second_icon(comment, "//"), days: 1)
  before = preview.press("e")
  expect line_with(before, "▸").ends_with("peak 1,440 min 100% wear 4 pixels this hot")

  save_design(second_icon(comment))
  shown = preview.press("r")
  expect shown.contains("my.face: line 6: ") and shown.contains("commented out")
  expect preview.press(escape) == before
}

test "no other comment ends an icon, and nor does one before its first row" {
  text = """
    screen 12
    icon at 3,4
    // icon at 3,5
      ####
    // ####
    // icon is narrower here
      ##
    """
  var preview = Preview.new(text, days: 1)
  expect hottest(preview.press("e"))
    == ["3,4", "4,4", "5,4", "6,4", "3,5", "4,5"].map(pixel => "{pixel} 1,440")
  expect preview.app.trial() is :running(run) and run.hottest().size == 6
}

test "a comment with more slashes before `icon at` doesn't end an icon" {
  text = "screen 12\nicon at 3,4\n####\n{each("///", "// //")} icon at 4,8\n##"
  shown = Preview.new(text, days: 1).press("e")
  expect line_with(shown, "▸").ends_with("peak 1,440 min 100% wear 6 pixels this hot")
  expect hottest(shown)[4..] == ["3,5 1,440", "4,5 1,440"]
}
