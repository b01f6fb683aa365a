// The example in README.md. If this has to change, so does that page.
import system { FakeDisk }
import ./preview { Preview, down, peak_of, runner_example, save_design }

with Fs, Disk, FileInfo = FakeDisk.new()

test "the example in README.md runs as it's shown" {
  text = runner_example.utf8_lossy()
  var preview = Preview.new(text, days: 7)
  expect preview.press("e").lines()[18..23].map(line => "{line.trim_end()}") == [
    "▸ still      ■■■■■■■■■■■■■■■■ peak  10,080 min 100% wear 25 pixels this hot",
    "  sway       ■■■■■■■■■■■■■■■■ peak  10,080 min 100% wear 5 pixels this hot",
    "  orbit      ■■■■■■■■■■■■■■■  peak   8,960 min  88% wear 11% cooler than still",
    "  wander     ■■■■■■■■■■       peak   6,240 min  61% wear 38% cooler than still",
    "  leap       rejected: shift 0,-5 pushes pixel 11,4 off the screen",
  ]
  expect preview.press(down.repeat(3)).contains("Wear: wander")
  expect preview.press("w")
    .contains("Lit 15.5% TOO MUCH  Worst 07:08, 15.5%  Over 15%: 8 min/day, 53 so far")

  save_design("{text}dim to 80%\n")
  expect preview.press("r")
    .contains("Lit 12.4%           Worst 07:08, 12.4%  Over 15%: 0 min/day, 0 so far")
  expect peak_of(preview.press("e"), "wander") == "4,992"
}
