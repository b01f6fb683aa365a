// The share that's lit, the jumps to where it's high, and the chart.
import ./preview { Preview, RunMinute, dot_face, plain_dot, right }

// The screen has 21 pixels.
const two_stretches = """
  screen 5
  limit 10%
  icon at 1,2
    ##
  icon at 2,1 during 06:00-06:30
    #
  icon at 1,3 during 18:07-18:08
    ###
  """

test "w jumps to the day's worst minute, forward or back, with the wear at that minute" {
  var preview = Preview.new(two_stretches)
  shown = preview.press("w")
  expect shown.contains("Day 1 of 2, 18:07      paused") and shown.contains("1,2       1,087")
  expect shown.contains("Lit 23.9% TOO MUCH  Worst 18:07, 23.9%  Over 10%: 31 min/day, 30 so far")
  expect preview.press(right).contains("Lit 9.6%            Worst")

  later = preview.press("ew")
  expect later.contains("Day 2 of 2, 18:07") and later.contains("1,2       2,527")
}

test "n goes round the day's crowded stretches" {
  var preview = Preview.new(two_stretches)
  for time in ["06:00", "18:07", "06:00"] {
    expect preview.press("n").contains("Day 1 of 2, {time}")
  }

  expect Preview.new(dot_face).press("n").contains("00:00      playing")
}

test "a limit may have a sign, and any percentage may have leading zeros" {
  (line, figure) = each(
    ("limit +20%", "Over 20%"),
    ("limit 020%", "Over 20%"),
    ("dim to 020% above 00%", "Lit 0.3%"),
  )
  expect Preview.new("{plain_dot}\n{line}").press("").contains(figure)
}

test "the chart shows even one crowded minute in red" {
  var preview = Preview.new(two_stretches)
  chart = preview.frame().runs().first_where(row => row.any(run => run.text.contains("┃")))
    else panic("no chart")
  expect chart.filter(run => run.style.color == :red).map(run => run.text) == ["▃▃", "█"]
}

test "the marker for now doesn't hide a crowded minute" {
  var preview = Preview.new(two_stretches)
  _ = preview.press("w")
  expect preview.frame()
    .runs()
    .any(row => row.any(run => run.text == "┃" and run.style.color == :red))
}

test "at the end of the run, the chart's marker is at 24:00" {
  expect Preview.new(dot_face).press("e").contains("▁┃ 24:00")
}

test "the chart's marker is at the time that the clock shows" (minute: RunMinute) {
  var preview = Preview.new("screen 1")
  preview.app.jump_to(minute)
  lines = preview.press("").lines()
  (hours, some(minutes)) = lines[0].words().list()[4].cut(':') else panic("no clock")
  time = (hours.to_int() else panic("no hours")) * 60 + (minutes.to_int() else panic("no minutes"))
  chart = lines[18].words().list()[1].char_list()
  column = chart.find('┃') else panic("no marker")
  expect column * 1440 / chart.size <= time <= (column + 1) * 1440 / chart.size
}
