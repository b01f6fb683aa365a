// Finds the minutes when too much of the screen is lit. They're the same under every pattern that
// runs, since a shift that fits neither loses a pixel nor lands two on one.
import ./brightness { Percent, full_brightness }
import ./clock { TimeOfDay, minutes_per_day }
import ./face { Face, total_brightness }

part proofs/crowding

pub type Crowding {
  pub readonly limit: Percent,
  pub readonly screen_pixels: Size,
  // The sum of the pixels' brightnesses at each time of day.
  pub readonly brightness_sums: List<Int>,
}
  claim @brightness_sums.size == minutes_per_day

pub fn Crowding.new(face: Face, limit: Percent) -> Crowding {
  claim result.limit == limit and result.screen_pixels == face.screen.pixels().size
  claim every time, snapshot in face.snapshots {
    result.brightness_sums[time] == snapshot.values().sum()
  }

  Crowding {
    limit,
    screen_pixels: face.screen.pixels().size,
    brightness_sums: face.snapshots.map(snapshot => total_brightness(snapshot)),
  }
}

pub fn Crowding.is_crowded(self, time: TimeOfDay) -> Bool {
  // More is lit than if every pixel were as bright as the limit. A percent is 100 of a Brightness.
  claim result == (@brightness_sums[time] > @screen_pixels * (@limit * 100))

  i128(@brightness_sums[time]) * 100 > i128(@limit) * @screen_pixels * full_brightness
}

// Returns the time with the highest share lit, and the earliest of a tie.
pub fn Crowding.worst(self) -> TimeOfDay {
  claim every time, sum in @brightness_sums {
    sum < @brightness_sums[result] or sum == @brightness_sums[result] and time >= result
  }

  @brightness_sums.find_max_by(sum => sum) else panic("a day has minutes")
}

// Whether too much is lit at this minute of the run, on whichever day it falls.
pub spec fn Crowding.is_over(self, minute: Int) -> Bool {
  @is_crowded(minute.floor_mod(minutes_per_day))
}

// Counts the crowded ones among the run's first `elapsed` minutes.
pub fn Crowding.minutes_within(self, elapsed: Size) -> Int {
  claim result == range_list(0, elapsed).count(minute => @is_over(minute))

  var count = 0
  for time in 0..minutes_per_day {
    // The loop goes by time of day, and the lemma below ties that to going minute by minute.
    invariant count == @count_before(time, elapsed)

    if @is_crowded(time) {
      count += elapsed / minutes_per_day + Int(time < elapsed % minutes_per_day)
    }
  }

  proof count_is_exact(self, elapsed)
  count
}

pub spec fn Crowding.turns_crowded(self, time: TimeOfDay) -> Bool {
  @is_crowded(time) and not @is_crowded(if time == 0 { minutes_per_day - 1 } else { time - 1 })
}

// A face that's crowded all day has one stretch, from midnight.
pub spec fn Crowding.begins_stretch(self, time: TimeOfDay) -> Bool {
  @turns_crowded(time) or time == 0 and every other in 0..minutes_per_day { @is_crowded(other) }
}

// The wait is a whole day if the times are the same.
pub spec fn minutes_until(from: TimeOfDay, to: TimeOfDay) -> Int {
  if to > from { to - from } else { minutes_per_day - from + to }
}

// Returns when the next crowded stretch begins, going round the clock.
pub fn Crowding.next_stretch(self, after: TimeOfDay) -> TimeOfDay? {
  claim (result is none) == every time in 0..minutes_per_day { not @is_crowded(time) }
  claim if result is some(next) {
    @begins_stretch(next) and every time in 0..minutes_per_day {
      if @begins_stretch(time) { minutes_until(after, next) <= minutes_until(after, time) }
    }
  }

  for ahead in 1..=minutes_per_day {
    invariant every time in 0..minutes_per_day {
      if minutes_until(after, time) < ahead { not @turns_crowded(time) }
    }

    time = (after + ahead) % minutes_per_day
    before = (after + ahead - 1) % minutes_per_day
    if @is_crowded(time) and not @is_crowded(before) { return time }
  }

  proof all_or_none(self)
  if @is_crowded(0) { 0 } else { none }
}
