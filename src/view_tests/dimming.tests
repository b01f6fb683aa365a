// `brightness` and `dim`, then `dim` with `above`, and then the undimmed view.
import system { FakeDisk }
import ./preview {
  Preview, dot_face, down, hottest, left, line_with, peak_of, quarter_dot, right, without_dimming,
}

with Fs, Disk, FileInfo = FakeDisk.new()

test "a minute at 25% is a quarter of a minute's wear, and isn't called time lit" {
  shown = Preview.new(quarter_dot, days: 1).press("e")
  expect line_with(shown, "▸") == "▸ still ■■■■ peak 360 min 25% wear 1 pixel this hot"
  expect line_with(shown, "sway") == "sway ■■ peak 180 min 12% wear 50% cooler than still"
  expect shown.contains("Hottest  Wear, min") and not shown.contains(" lit")
}

// Returns a design whose two icons overlap, in either order.
fn overlapping_icons() -> Text {
  faint = "icon at 3,4 brightness 30%\n##"
  strong = "icon at 4,4 brightness 60% during 06:00-18:00\n##"
  each("screen 9\n{faint}\n{strong}", "screen 9\n{strong}\n{faint}")
}

test "overlapping icons wear a pixel as much as the brighter one" {
  shown = Preview.new(overlapping_icons(), days: 1).press("e")
  expect hottest(shown) == ["4,4 648", "3,4 432", "5,4 432"]
}

const twice_dimmed = """
  screen 9
  icon at 4,4 brightness 33%
    #
  dim to 50% during 22:00-07:00
  dim to 10% during 00:00-05:00
  """

test "wear is rounded down only when it's shown" {
  expect hottest(Preview.new(twice_dimmed, days: 1).press("e")) == ["4,4 346"]
  expect hottest(Preview.new(twice_dimmed, days: 2).press("e")) == ["4,4 693"]
}

expect Preview.new(twice_dimmed, days: 1).press("e").contains("Worst 07:00")

test "less than a minute's wear is ranked, and shows on the heat map" {
  text = "screen 9\nicon at 3,4 brightness 1%\n#\nicon at 5,4 brightness 2%\n#"
  var preview = Preview.new(text, days: 1)
  shown = preview.press("s{right.repeat(10)}")
  expect hottest(shown) == ["5,4 0", "3,4 0"]
  expect line_with(shown, "▸") == "▸ still ■ peak 0 min 2% wear 1 pixel this hot"

  // Each pixel is 3 columns wide, and both are on the face and on the heat map.
  expect shown.lines()[8].words().list().filter(word => word == "███").size == 4
}

const night_digits = """
  screen 64
  digits HH:MM at 6,24 scale 3 brightness 60%
  dim to 25% during 22:00-07:00
  """

test "dimming cools thick digits, which small shifts don't" {
  shown = Preview.new(night_digits, days: 7).press("e{down.repeat(3)}")
  for name in ["still", "sway", "orbit"] {
    expect line_with(shown, "  {name} ").contains("peak 4,347 min 43% wear")
  }

  expect line_with(shown, "▸").ends_with("peak 3,555 min 35% wear 18% cooler than still")
  expect hottest(shown)[0] == "10,36 3,555"
}

// The first icon has more pixels, and the second has more light.
const wide_or_bright = """
  screen 9
  limit 10%
  icon at 3,3 brightness 50% during 01:00-02:00
    ###
    ###
    ###
  icon at 1,4 during 03:00-03:30
    #######
  """

test "the share that's lit, the worst minute and the crowded ones go by brightness" {
  var preview = Preview.new(wide_or_bright, days: 1)
  expect line_with(preview.press("s{right.repeat(60)}"), "Worst")
    == "Lit 6.6% Worst 03:00, 10.2% Over 10%: 30 min/day, 0 so far"
  expect preview.press(each("sw", "sn")).contains("Day 1 of 1, 03:00")
}

const faintest_dot = "screen 9\ndim to 1%\nicon at 0,4 brightness 1%\n#"

test "the dimmest pixel shows, and a pattern that pushes it off is rejected in both views" {
  shown = Preview.new(faintest_dot, days: 1).press(each("", "b"))
  expect shown.lines()[8].starts_with("███")
  expect line_with(shown, "sway") == "sway rejected: shift -1,0 pushes pixel 0,4 off the screen"
}

// Of the screen's 80 pixels, 9 are lit from 06:00 to 18:00. At other times it's exactly 10%.
const eight_or_nine = """
  screen 10
  icon at 3,4
    ####
    ####
  icon at 4,6 during 06:00-18:00
    #
  """

test "a dim with `above` applies over its share but not at it, and not in the undimmed view" {
  var preview = Preview.new("{eight_or_nine}\ndim to 50% above 10%", days: 1)
  expect preview.lit_at(359) == "10.0%" and preview.lit_at(360) == "5.7%"
  shown = preview.press("e")
  expect line_with(shown, "▸").contains("peak 1,080 min 75% wear")
  expect preview.wear_at(4, 6) == 360 and shown.contains("Worst 00:00")
  undimmed = preview.press("b")
  expect peak_of(undimmed, "still") == "1,440" and undimmed.contains("Worst 06:00, 11.3%")
}

test "one dim with `above` doesn't keep another from applying, wherever the lines are" {
  icons = "{eight_or_nine}\nicon at 5,6 during 12:00-13:00\n#"
  (half, fifth) = ("dim to 50% above 10%", "dim to 20% above 12%")
  dims = each("{half}\n{fifth}", "{fifth}\n{half}")
  var preview = Preview.new(each("{icons}\n{dims}", "{dims}\n{icons}"), days: 1)
  expect preview.lit_at(720) == "2.5%"
  expect peak_of(preview.press("e"), "still") == "1,062"
  expect preview.wear_at(4, 6) == 342 and preview.wear_at(5, 6) == 12
}

test "a dim with `above` and `during` applies only when both hold" {
  var preview = Preview.new("{eight_or_nine}\ndim to 50% above 10% during 12:00-22:00", days: 1)
  expect [719, 720, 1079, 1080].map(minute => preview.lit_at(minute))
    == ["11.3%", "5.7%", "5.7%", "10.0%"]
  shown = preview.press("e")
  expect peak_of(shown, "still") == "1,260" and shown.contains("Worst 06:00, 11.3%")
}

test "only the lowest dim counts, with `above` or without" {
  dims = "dim to 50% above 10%\ndim to 25% during 00:00-03:00\ndim to 95% during 06:00-07:00"
  var preview = Preview.new("{eight_or_nine}\n{dims}", days: 1)
  expect preview.lit_at(360) == "5.7%"
  expect preview.app.comparison.face.snapshots[360].values().all(shown => shown == 5000)
  shown = preview.press("e")
  expect peak_of(shown, "still") == "945" and shown.contains("Worst 03:00, 10.0%")
}

test "a dim with `above` stays on, even if it takes the face below its own share" {
  (above, share, peak) = each((5, "4.0%", "576"), (0, "4.0%", "576"), (100, "8.0%", "1,152"))
  text = "screen 10\nicon at 3,4 brightness 80%\n####\n####\ndim to 50% above {above}%"
  var preview = Preview.new(text, days: 1)
  expect preview.lit_at(0) == share
  sums = preview.app.crowding.brightness_sums
  expect sums.all(sum => sum == sums[0])
  expect peak_of(preview.press("e"), "still") == peak
}

test "a dim with `above` can keep large digits within the limit" {
  text = "screen 64\nlimit 12%\ndigits HH:MM at 6,24 scale 3\ndim to 80% above 12%"
  var preview = Preview.new(text, days: 7)
  shown = preview.press("e")
  expect shown.contains("Worst 00:14") and shown.contains("Over 12%: 0 min/day")
  expect preview.press("n") == shown
  expect line_with(shown, "▸ still").contains("peak 8,968 min 88% wear")
  expect line_with(shown, "wander").contains("peak 7,312 min 72% wear")
  expect preview.press("b").contains("Worst 08:08, 14.5%  Over 12%: 794 min/day")
}

// At 80%, the 9 pixels make a share of 9%. If that stopped the dim, they'd wear more than at 100%.
test "other dimming doesn't keep a dim with `above` from applying" {
  (text, peak) = each(
    ("icon at 3,3", "720"),
    ("icon at 3,3 brightness 80%", "576"),
    ("dim to 80%\nicon at 3,3", "720"),
  )
  var preview = Preview.new("screen 10\ndim to 50% above 10%\n{text}\n###\n###\n###", days: 1)
  expect peak_of(preview.press("e"), "still") == peak
}

test "b switches to plain lit minutes and back, at the same minute" {
  var preview = Preview.new(quarter_dot, days: 1)
  dimmed = preview.press("e")
  shown = preview.press("b")
  expect peak_of(shown, "still") == "1,440" and peak_of(shown, "sway") == "720"
  expect shown.contains("24:00      finished") and shown.contains("undimmed")
  expect preview.press("b") == dimmed and not dimmed.contains("undimmed")
}

test "the undimmed view ranks the pixels by their lit minutes" {
  shown = Preview.new(overlapping_icons(), days: 1).press("eb")
  expect hottest(shown) == ["3,4 1,440", "4,4 1,440", "5,4 720"]
  expect hottest(Preview.new(night_digits, days: 7).press("e{down.repeat(3)}b"))[0] == "8,36 8,240"
}

test "the undimmed view has its own worst minute and crowded ones" {
  var preview = Preview.new(wide_or_bright, days: 1)
  expect preview.press("b").contains("Worst 01:00, 13.1%  Over 10%: 90 min/day")
  expect preview.press(each("sw", "sn")).contains("Day 1 of 1, 01:00")
}

test "below its top line, the undimmed view is the screen of a design with no dimming" {
  text = each(twice_dimmed, wide_or_bright, faintest_dot, "{eight_or_nine}\ndim to 50% above 10%")
  var preview = Preview.new(text), plain = Preview.new(without_dimming(text))
  _ = preview.press("b")
  for key in ["", "w", down, "n", "e", left] {
    _ = preview.press(key)
    _ = plain.press(key)
    expect preview.frame().runs()[1..] == plain.frame().runs()[1..]
  }
}

test "the list of keys has b, and only the undimmed view says so, even behind a dialog" {
  expect Preview.new(dot_face).press("?").contains("b      turn brightness and dimming off or on")
  key = each("?", "r")
  expect not Preview.new(dot_face).press(key).contains("undimmed")
  expect Preview.new(dot_face, (80, each(8, 24))).press("b{key}").contains("undimmed")
}
