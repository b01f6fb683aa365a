// What fits in terminals of different sizes.
import ../brightness { Level }
import ../screen { Diameter }
import ./preview {
  Preview, clock_face, dot_face, down, line_with, night_example, peak_of, pilot_example, right, up,
}

test "any size of terminal can be drawn" (columns: u8, rows: u8) {
  var preview = Preview.new(dot_face, (columns, rows))
  _ = preview.press(right)
}

test "a large terminal zooms in" {
  expect Preview.new(clock_face, (140, 40)).press("").contains("██████  ██████")
}

test "a small terminal says what it lacks, and still shows the numbers" {
  var preview = Preview.new(dot_face, (79, 24))
  shown = preview.press("e")
  expect shown.contains("need 1 more column.") and shown.contains("14,14     2,880")
}

test "a rejection's picture says what room it lacks too" {
  shown = Preview.new("screen 29\nicon at 28,14\n#", (79, 24)).press(down)
  expect shown.contains("Rejected: sway") and shown.contains("need 1 more column.")
}

test "a screen of 16 pixels shows its shift in 80 by 24" {
  var preview = Preview.new("screen 16\nicon at 8,8\n#")
  expect preview.press("{right}{down}").contains("Face, shifted 1,0")
}

test "a year of crowded minutes fits in 80 columns" {
  var preview = Preview.new("screen 1\nicon at 0,0\n#", days: 365)
  expect preview.press("e").contains("525,600 so far")
}

test "a pattern that's 1000% hotter loses the end of its remark in 80 columns, but not in 81" {
  icons = List.filled_by(11, hour => "icon at {9 + hour},14 during {hour}:00-{hour + 1}:00\n#")
  chase = "pattern chase every 60: 5,0 4,0 3,0 2,0 1,0 0,0 -1,0 -2,0 -3,0 -4,0 -5,0"
  var preview = Preview.new("screen 30\n{icons.join("\n")}\n{chase}", days: 1)
  shown = preview.press("e")
  expect line_with(shown, "▸ still").ends_with("peak 60 min 4% wear 11 pixels this hot")
  expect line_with(shown, "chase").ends_with("peak 660 min 45% wear 1000% hotter than sti…")
  expect line_with(preview.resize((81, 24)), "chase").ends_with("1000% hotter than still")
}

test "the analog example needs exactly 104 by 31" {
  var preview = Preview.new(pilot_example.utf8_lossy(), (104, 31), days: 30)
  shown = preview.press("e")
  expect ["still", "sway", "orbit", "wander", "hourly"].map(name => peak_of(shown, name))
    == ["43,200", "43,200", "38,640", "24,996", "34,704"]
  expect shown.contains("Worst 07:00, 7.5%  Over 7%: 57 min/day, 1,710 so far")
  expect shown.contains("Face, shifted")
  expect preview.resize((103, 31)).contains("need 1 more column.")
  expect preview.resize((104, 30)).contains("need 1 more row.")
}

test "the dimmed example fits in 80 by 24, under every pattern and in both views" {
  var preview = Preview.new(night_example.utf8_lossy(), days: 7)
  for key in ["e", down, down, down, "b", up, up, up] {
    shown = preview.press(key)
    expect shown.contains("Face, shifted") and not shown.contains("…")
  }
}

type NameSize = Int where 1 <= it <= 18
type Spare = Int where 0 <= it <= 40

test "nothing is cut off in 80 by 24 or more" (
  diameter: Diameter,
  name_size: NameSize,
  spare_columns: Spare,
  spare_rows: Spare,
  level: Level,
) {
  text = """
    screen {diameter}
    limit 0%
    icon at {diameter / 2},{diameter / 2} brightness {level}%
      #
    pattern {"a".repeat(name_size)} every 1: {-(diameter / 3)},{-(diameter / 3)} 0,0
    pattern {"b".repeat(name_size)} every 1: -63,-63
    """
  size = (80 + spare_columns, 24 + spare_rows)
  var preview = Preview.new(text, size, 365)
  for key in ["", "e", down, down, down, down, down, "b", up, up, up, up, up, "?"] {
    expect not preview.press(key).contains("…")
  }
}
