// The list of patterns, and choosing one to watch.
import ./preview { Preview, dot_face, down, right }

test "the list compares every pattern with a still face" {
  var preview = Preview.new(dot_face)
  shown = preview.press("e")
  expect shown.contains("▸ still      ■■■■■■■■■■■■■■■■ peak   2,880 min 100% wear")
  expect shown.contains(
    "  sway       ■■■■■■■■         peak   1,440 min  50% wear 50% cooler than still"
  )
  expect shown.contains(
    "  orbit      ■■               peak     320 min  11% wear 88% cooler than still"
  )
}

test "patterns that tie with a still face are told apart by how many pixels are that hot" {
  shown = Preview.new("screen 29\nicon at 12,14\n#####").press("e")
  expect shown.contains("still      ■■■■■■■■■■■■■■■■ peak   2,880 min 100% wear 5 pixels this hot")
  expect shown.contains("sway       ■■■■■■■■■■■■■■■■ peak   2,880 min 100% wear 3 pixels this hot")
}

test "patterns whose names begin alike can be told apart" {
  names = ["diagonal-slow", "diagonal-fast"]
  var preview =
    Preview.new("screen 9\n{names.map(name => "pattern {name} every 1: 0,0").join("\n")}")
  shown = preview.press(down.repeat(5))
  expect shown.contains("  diagonal-slow ") and shown.contains("▸ diagonal-fast ")
}

test "choosing a pattern shows its shift and its wear, at the same minute" {
  var preview = Preview.new(dot_face)
  shown = preview.press("{right.repeat(5)}{down}")
  expect shown.contains("00:05")
    and shown.contains("Face, shifted 1,0")
    and shown.contains("Wear: sway")
  expect shown.contains("14,14         3") and shown.contains("13,14         1")
}

test "a rejected pattern says why, and marks the pixels that it pushes off" {
  var preview = Preview.new("{dot_face}\npattern far every 1: 0,0 15,0", (80, 25))
  expect preview.press("").contains("rejected: shift 15,0 pushes pixel 14,14 off the screen")
  shown = preview.press(down.repeat(4))
  expect shown.contains("Rejected: far") and not shown.contains("Wear:")
  expect preview.frame().runs().any(row => row.any(run => run.style.color == :numbered(196)))
}
