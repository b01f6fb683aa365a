import ./helpers { crowding_of }

// The screen has 12 pixels, so each is over 8%. Three are lit all day, which is exactly 25%.
const busy = """
  screen 4
  limit 25%
  icon at 0,1
    ###
  icon at 0,1 during 01:00-02:00
    ###
  icon at 0,2 during 23:50-00:05
    #
  icon at 0,2 during 08:00-08:02
    ##
  icon at 2,2 during 12:00-12:01
    ##
  """

test "a minute is crowded over the limit, but not at it, and overlap doesn't count" {
  expect crowding_of(busy).is_crowded(each(0, 4, 480, 481, 720, 1430))
  expect not crowding_of(busy).is_crowded(each(5, 60, 479, 482, 1429))
}

expect crowding_of(busy).worst() == 480
expect crowding_of("screen 4").worst() == 0

test "crowded minutes add up as the run goes on" {
  crowding = crowding_of(busy)
  elapsed: List<Size> = [0, 1, 5, 480, 481, 1440, 1442, 14_400]
  expect elapsed.map(minutes => crowding.minutes_within(minutes)) == [0, 1, 5, 5, 6, 18, 20, 180]
}

test "the next stretch is found round the clock, and midnight doesn't split one" {
  crowding = crowding_of(busy)
  times: List<TimeOfDay> = [0, 479, 480, 720, 1430]
  expect times.map(time => crowding.next_stretch(time)) == [480, 480, 720, 1430, 480]
}

expect crowding_of("screen 4\nlimit 0%").next_stretch(9) is none
expect crowding_of("screen 1\nicon at 0,0\n#").next_stretch(9) == 0

test "a dimmed screen is crowded over the limit by any amount, but not at it" {
  full = "screen 1\nlimit 25%\nicon at 0,0"
  expect not crowding_of("{full} brightness 50%\n#\ndim to 50%").is_crowded(0)
  expect crowding_of("{full} brightness 41%\n#\ndim to 61%").is_crowded(0)
}

test "the worst minute is the earliest of equal shares, however many pixels make them up" {
  two = "icon at 1,1 brightness 50% during {each("01:00-02:00", "05:00-06:00")}\n##"
  crowding = crowding_of("screen 4\n{two}\nicon at 1,2 during 03:00-04:00\n#")
  expect crowding.worst() == if two.contains("01:00") { 60 } else { 180 }
}
