// Lemmas for the count of crowded minutes, and for the search for the next stretch.
part of crowding

// If no minute is the first of a stretch, the whole day is crowded or none of it is.
proof fn all_or_none(crowding: Crowding) {
  require every time in 0..minutes_per_day { not crowding.turns_crowded(time) }
  claim every time in 0..minutes_per_day { crowding.is_crowded(time) == crowding.is_crowded(0) }

  prove every time in 0..minutes_per_day {
    if crowding.is_crowded(time) { crowding.is_crowded(0) }
  } by {
    crowded_before(crowding, 0, time)
  }
}

proof fn crowded_before(crowding: Crowding, earlier: TimeOfDay, later: TimeOfDay) {
  require every time in 0..minutes_per_day { not crowding.turns_crowded(time) }
  require earlier <= later
  claim if crowding.is_crowded(later) { crowding.is_crowded(earlier) }

  if earlier < later { crowded_before(crowding, earlier, later - 1) }
}

// What `minutes_within` has counted before it comes to the time `until`.
spec fn Crowding.count_before(self, until: Int, elapsed: Int) -> Int {
  if until <= 0 { return 0 }
  time = until - 1
  @count_before(time, elapsed)
    + if @is_over(time) {
      elapsed / minutes_per_day + Int(time < elapsed % minutes_per_day)
    } else {
      0
    }
}

// A run that's one minute longer has one more crowded minute, if that one is.
proof fn one_more_minute(crowding: Crowding, until: Int, elapsed: Int) {
  require 0 <= until <= minutes_per_day and elapsed >= 0
  claim crowding.count_before(until, 0) == 0
  claim crowding.count_before(until, elapsed + 1)
    == crowding.count_before(until, elapsed)
      + Int(elapsed % minutes_per_day < until and crowding.is_over(elapsed))

  if until > 0 { one_more_minute(crowding, until - 1, elapsed) }
}

proof fn count_is_exact(crowding: Crowding, elapsed: Int) {
  require elapsed >= 0
  claim crowding.count_before(minutes_per_day, elapsed)
    == range_list(0, elapsed).count(minute => crowding.is_over(minute))

  one_more_minute(crowding, minutes_per_day, max(elapsed - 1, 0))
  if elapsed > 0 { count_is_exact(crowding, elapsed - 1) }
}
