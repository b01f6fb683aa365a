// The preview's state, and what the user can do to it. This module knows nothing about the
// terminal.
import ./clock { TimeOfDay, minutes_per_day }
import ./comparison { Comparison, Trial }
import ./crowding { Crowding }
import ./design { Design }
import ./notice { Notice, just_reloaded }

// A speed only says how many whole minutes each beat of the timer runs.
pub table Speed | beat: Duration | minutes: Size | title: Str {
  crawl         | 1s             | 1             | "1 min/s"
  slow          | 100ms          | 1             | "10 min/s"
  medium        | 50ms           | 3             | "1 hour/s"
  fast          | 50ms           | 18            | "6 hours/s"
  fastest       | 50ms           | 72            | "1 day/s"
}

pub type Days = Int where 1 <= it <= 365

pub type App {
  // This is as it was loaded, whichever view is on.
  pub readonly design: Design,
  pub readonly is_undimmed: Bool,
  pub readonly comparison: Comparison,
  pub readonly crowding: Crowding,
  pub readonly days: Days,
  pub readonly selected: Size = 0,
  pub readonly speed: Speed = :medium,
  pub readonly is_paused: Bool = false,
  pub notice: Notice? = none,
}
  claim runs(@comparison, @design, @is_undimmed) and @crowding.limit == @design.limit
  claim @comparison.elapsed <= @days * minutes_per_day
  claim every time, snapshot in @comparison.face.snapshots {
    @crowding.brightness_sums[time] == snapshot.values().sum()
  }
  claim @crowding.screen_pixels == @comparison.face.screen.pixels().size

pub fn App.new(design: Design, days: Days, is_undimmed: Bool = false) -> App {
  claim result.shows(design) and result.days == days and result.elapsed() == 0
  claim result.is_undimmed == is_undimmed

  face = if is_undimmed { Frozen.of(design.face.undimmed()) } else { design.face }
  App {
    design,
    is_undimmed,
    comparison: Comparison.new(face, design.patterns),
    crowding: Crowding.new(face.value, design.limit),
    days,
  }
}

// The face, the limit and the patterns are all this design's, in the view that's on.
pub spec fn App.shows(self, design: Design) -> Bool {
  identical(@design, design)
    and runs(@comparison, design, @is_undimmed)
    and @crowding.limit == design.limit
}

pub spec fn runs(comparison: Comparison, design: Design, is_undimmed: Bool) -> Bool {
  has_face = if is_undimmed {
    comparison.face.is_undimmed_of(design.face.value)
  } else {
    identical(comparison.face, design.face)
  }

  has_face
    and comparison.trials.size == design.patterns.size
    and every index, trial in comparison.trials { trial.pattern() == design.patterns[index] }
}

// Nothing differs, except perhaps the notice.
pub spec fn App.is_same_run(self, other: App) -> Bool {
  identical(self, App { ..other, notice: @notice })
}

// The design, the view, the face, the limit, the patterns and the run's length are the same, though
// the minute may not be.
pub spec fn App.has_setup_of(self, other: App) -> Bool {
  identical(@design, other.design)
    and @is_undimmed == other.is_undimmed
    and identical(@comparison.face, other.comparison.face)
    and @crowding.limit == other.crowding.limit
    and @days == other.days
    and @comparison.trials.size == other.comparison.trials.size
    and every index, trial in @comparison.trials {
      trial.pattern() == other.comparison.trials[index].pattern()
    }
}

// The minutes that have been counted. The face shows the one after them.
pub fn App.elapsed(self) -> Size { @comparison.elapsed }

pub fn App.total_minutes(self) -> Size { @days * minutes_per_day }

pub fn App.time_of_day(self) -> TimeOfDay { @elapsed() % minutes_per_day }

// Days count from 0. The midnight that ends the run belongs to its last day.
pub fn App.day(self) -> Size {
  claim if @is_finished() {
    result == @days - 1
  } else {
    result * minutes_per_day + @time_of_day() == @elapsed()
  }

  min(@elapsed() / minutes_per_day, @days - 1)
}

// How far the run has got through its day. The run's end shows midnight's face, but here it counts
// as the day's last minute.
pub fn App.place_in_day(self) -> TimeOfDay {
  claim @day() * minutes_per_day + result == min(@elapsed(), @total_minutes() - 1)

  if @is_finished() { minutes_per_day - 1 } else { @time_of_day() }
}

pub fn App.is_finished(self) -> Bool { @elapsed() == @total_minutes() }

pub fn App.is_playing(self) -> Bool { not @is_paused and not @is_finished() }

// The pattern that's being watched.
pub fn App.trial(self) -> read Trial { @comparison.trials[@selected] }

pub fn App.select(edit self, index: Size) {
  require index < @comparison.trials.size
  claim identical(self, App { ..old self, selected: index })

  @selected = index
}

pub fn App.beat(edit self) {
  claim @has_setup_of(old self) and @speed == old @speed
  claim @elapsed()
    == if old @is_paused {
      (old self).elapsed()
    } else {
      min((old self).elapsed() + @speed.minutes, @days * minutes_per_day)
    }

  if @is_playing() {
    @comparison.seek(min(@elapsed() + @speed.minutes, @total_minutes()))
  }
}

// At the end of the run, this plays it again.
pub fn App.toggle_pause(edit self) {
  claim @has_setup_of(old self) and @is_playing() != (old self).is_playing()
  claim @elapsed() == if (old self).is_finished() { 0 } else { (old self).elapsed() }

  @is_paused = @is_playing()
  if @is_finished() { @comparison.seek(0) }
}

pub fn App.speed_up(edit self) {
  claim identical(self, App { ..old self, speed: @speed })

  @speed = Speed.all.get(Int(@speed) + 1) else @speed
}

pub fn App.slow_down(edit self) {
  claim identical(self, App { ..old self, speed: @speed })

  @speed = Speed.all.get(Int(@speed) - 1) else @speed
}

// Changes between the dimmed and the undimmed view, and counts the wear so far again.
pub fn App.switch_view(edit self) {
  claim @shows(old @design) and @is_undimmed != old @is_undimmed
  claim @elapsed() == (old self).elapsed() and @days == old @days
  claim @speed == old @speed and @is_paused == old @is_paused and @selected == old @selected

  @recount(@design, not @is_undimmed)
}

// Pauses at this minute of the run. There's nothing before the start or after the end to go to.
pub fn App.jump_to(edit self, minute: Int) {
  claim @is_paused and @has_setup_of(old self)
  claim @elapsed()
    == if 0 <= minute <= @days * minutes_per_day { minute } else { (old self).elapsed() }

  if 0 <= minute <= @total_minutes() { @comparison.seek(minute) }
  @is_paused = true
}

// Every day has the same worst minute, so this stays within the current one.
pub fn App.jump_to_worst(edit self) {
  claim @has_setup_of(old self)
  claim @is_paused and @elapsed() == (old self).day() * minutes_per_day + @crowding.worst()
  claim every snapshot in @comparison.face.snapshots {
    snapshot.values().sum() <= @comparison.face.snapshots[@time_of_day()].values().sum()
  }

  @jump_to(@day() * minutes_per_day + @crowding.worst())
}

// After the day's last crowded stretch, this goes back to its first.
pub fn App.jump_to_next_crowded(edit self) {
  claim @has_setup_of(old self)
  claim if every time in 0..minutes_per_day { not @crowding.is_crowded(time) } {
    identical(self, old self)
  } else {
    @is_paused
      and @elapsed() / minutes_per_day == (old self).day()
      and @crowding.begins_stretch(@time_of_day())
  }

  // No stretch is skipped, whether it's later in the day or it's reached by going back.
  claim every time in 0..minutes_per_day {
    (start, from) = ((old self).day() * minutes_per_day + time, (old self).elapsed())
    if @crowding.begins_stretch(time) {
      if start > from {
        from < @elapsed() <= start
      } else {
        from < @elapsed() or @elapsed() <= start
      }
    }
  }

  if @crowding.next_stretch(@place_in_day()) is some(time) {
    @jump_to(@day() * minutes_per_day + time)
  }
}

// This design has run to the same minute as `before`, and is playing in the same way.
pub spec fn App.is_reload_of(self, before: App, design: Design) -> Bool {
  watched = before.trial().pattern().name
  @shows(design)
    and @elapsed() == before.elapsed()
    and @days == before.days
    and @speed == before.speed
    and @is_paused == before.is_paused
    and @is_undimmed == before.is_undimmed
    and if design.patterns.any(pattern => pattern.name == watched) {
      @trial().pattern().name == watched
    } else {
      @selected == 0
    }
}

// Starts afresh with an edited design, and runs it to the same minute. The pattern that was being
// watched is found again by its name.
pub fn App.reload(edit self, design: Design) {
  claim @is_reload_of(old self, design)

  watched = design.patterns.find_where(pattern => pattern.name == @trial().pattern().name)
  @recount(design, @is_undimmed)
  @selected = watched else 0
  @notice = just_reloaded
}

// Runs this design, in this view, from the start to the current minute.
fn App.recount(edit self, design: Design, is_undimmed: Bool) {
  claim @shows(design) and @elapsed() == (old self).elapsed()

  // Every other field is kept, including any that's added later.
  claim identical(self, App {
    ..old self,
    design,
    is_undimmed,
    comparison: @comparison,
    crowding: @crowding,
  })

  var fresh = App.new(design, @days, is_undimmed)
  fresh.comparison.seek(@elapsed())
  self = App {
    ..self,
    design: fresh.design,
    is_undimmed,
    comparison: fresh.comparison,
    crowding: fresh.crowding,
  }
}
