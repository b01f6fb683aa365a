// The watch's time, in whole minutes.

pub const minutes_per_day = 1440

// Minutes since midnight.
pub type TimeOfDay = Int where 0 <= it < minutes_per_day

pub fn format(time: TimeOfDay) -> Text { "{(time / 60).zero_pad(2)}:{(time % 60).zero_pad(2)}" }

expect format(0) == "00:00" and format(545) == "09:05" and format(1439) == "23:59"

// A part of each day, which includes `start` but not `end`. It may run past midnight.
pub data Window { start: TimeOfDay, end: TimeOfDay }

pub fn Window.has(self, time: TimeOfDay) -> Bool {
  // Counting forward from the start, the time comes before the end does.
  claim result
    == ((time - @start).floor_mod(minutes_per_day) < (@end - @start).floor_mod(minutes_per_day))

  if @start <= @end { @start <= time < @end } else { time >= @start or time < @end }
}

test "a window includes its start but not its end, even past midnight" {
  times: List<TimeOfDay> = [0, 419, 420, 1319, 1320, 1439]
  expect times.filter(time => Window { start: 420, end: 1320 }.has(time)) == [420, 1319]
  expect times.filter(time => Window { start: 1320, end: 420 }.has(time)) == [0, 419, 1320, 1439]
}
