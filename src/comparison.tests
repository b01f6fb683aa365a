import ./design

// The hand comes within one pixel of the rim.
const analog = """
  screen 11
  hand minute at 5,5 length 3 brightness 70%
  dim to 33% during 00:30-07:00
  icon at 5,5
    #####
  pattern left every 7: -1,0 -2,0
  """

fn comparison_of(text: Str) -> Comparison {
  parsed = design.parse(text)
  Comparison.new(parsed.face, parsed.patterns)
}

test "only the patterns that fit are run" {
  running = comparison_of(analog).trials.filter(trial => trial is :running(_))
  expect running.map(trial => trial.pattern().name) == ["still", "sway", "orbit", "left"]
}

test "a pattern moves wear around, but never loses or adds any" {
  var comparison = comparison_of(analog)
  comparison.seek(4000)
  elapsed = each(0, 1, 59, 1440, 5000)
  comparison.seek(elapsed)

  var total = 0
  for minute in 0..elapsed {
    total += face.total_brightness(comparison.face.snapshots[minute % 1440])
  }

  for trial in comparison.trials {
    if trial is :running(wear) { expect wear.hottest().sum(hot => hot.amount) == total }
  }
}
