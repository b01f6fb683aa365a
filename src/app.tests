import ./helpers { app_of }

const dimmed_clock = """
  screen 29
  digits HH:MM at 6,12
  hand minute at 14,14 length 9 brightness 33%
  dim to 7% during 22:00-07:00
  pattern hop every 7: 0,0 2,1 -1,2
  """

test "every speed leaves the same wear, and stops at the end" {
  set_time_limit(120s)  // With --coverage, the claims are run at every beat too.
  var app = app_of(dimmed_clock), jumped = app_of(dimmed_clock)
  app.speed = each(Speed.all)

  // No speed but the slowest two divides what's left.
  app.jump_to(1)
  app.toggle_pause()
  while app.is_playing() { app.beat() }
  jumped.jump_to(2880)
  expect app.elapsed() == 2880 and app.day() == 1
  expect app.comparison == jumped.comparison
}

test "each speed is as fast as its title says" {
  expect Speed.all.map(speed => speed.minutes * 1000 / speed.beat.ms()) == [1, 10, 60, 360, 1440]
}

test "the speed stops at the slowest and the fastest" {
  var app = app_of("screen 1")
  for _ in 0..9 { app.speed_up() }
  expect app.speed == :fastest
  for _ in 0..9 { app.slow_down() }
  expect app.speed == :crawl
}

test "nothing is counted during a pause" {
  var app = app_of(dimmed_clock)
  app.beat()
  app.toggle_pause()
  app.beat()
  expect app.elapsed() == 3
}

test "a step can't leave the run, and a finished run can be played again" {
  var app = app_of(dimmed_clock)
  app.jump_to(-1)
  expect app.elapsed() == 0
  app.jump_to(2880)
  app.jump_to(2881)
  expect app.elapsed() == 2880
  app.toggle_pause()
  expect app.elapsed() == 0 and app.is_playing()
}

test "a reload is the same as having run the new design from the start" {
  edited =
    "screen 21\nlimit 1%\ndigits MM at 7,8\npattern new every 2: 1,1\npattern hop every 3: 0,1"
  var app = app_of(dimmed_clock), fresh = app_of(edited)
  app.select(4)
  app.speed_up()
  app.jump_to(2000)
  app.reload(design.parse(edited))
  fresh.jump_to(2000)
  expect app.comparison == fresh.comparison and app.crowding == fresh.crowding
  expect app.selected == 5 and app.speed == :fast and app.is_paused
}

test "if the watched pattern is gone after a reload, the still face is shown" {
  var app = app_of(dimmed_clock)
  app.select(4)
  app.reload(design.parse("screen 5"))
  expect app.trial().pattern().name == "still"
}

// Too much is lit from midnight, and in two later stretches. The worst minute is at 18:07.
const three_stretches = """
  screen 5
  limit 0%
  icon at 2,2 during 00:00-00:10
    #
  icon at 2,2 during 06:00-06:30
    #
  icon at 1,2 during 18:07-18:08
    ###
  """

test "the next crowded stretch is in the same day, and after its last comes its first" {
  var app = app_of(three_stretches, 365)
  midnight = each(0, 1, 200, 364) * 1440
  (from, to) = each((0, 360), (359, 360), (360, 1087), (1087, 0), (1439, 0))
  app.jump_to(midnight + from)
  app.jump_to_next_crowded()
  expect app.elapsed() == midnight + to
}

test "from the end of the run, the next crowded stretch is the last day's first" {
  var app = app_of(three_stretches, 3)
  app.jump_to(3 * 1440)
  app.jump_to_next_crowded()
  expect app.elapsed() == 2 * 1440
}

test "the worst minute is in the same day" {
  var app = app_of(three_stretches, 365)
  (from, day) = each((0, 0), (1439, 0), (1440, 1), (200 * 1440 + 1200, 200), (365 * 1440, 364))
  app.jump_to(from)
  app.jump_to_worst()
  expect app.elapsed() == day * 1440 + 1087
}
