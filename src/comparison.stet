// Runs a face under all of its patterns at once, so that their wear can be compared at any minute.
import ./face { Face }
import ./pattern { Pattern, Rejection }
import ./wear { Wear }

pub type Trial = running(Wear) | rejected(Pattern, Rejection)

pub fn Trial.pattern(self) -> read Pattern {
  match self {
    :running(wear) => wear.pattern
    :rejected(pattern, _) => pattern
  }
}

pub type Comparison {
  pub readonly face: Frozen<Face>,
  pub readonly elapsed: Size,
  pub readonly trials: List<Trial>,
}
  // Every pattern that fits has run the same face for the same minutes. Each of the others
  // keeps a true reason.
  claim every trial in @trials {
    match trial {
      :running(wear) => identical(wear.face, @face) and wear.elapsed == @elapsed
      :rejected(pattern, reason) =>
        not pattern.fits(@face.value) and reason.is_true_of(pattern, @face.value)
    }
  }

pub fn Comparison.new(face: Frozen<Face>, patterns: [Pattern]) -> Comparison {
  claim identical(result.face, face) and result.elapsed == 0
  claim result.trials.size == patterns.size
  claim every index, trial in result.trials { trial.pattern() == patterns[index] }

  Comparison { face, elapsed: 0, trials: patterns.map(pattern => start(face, pattern)) }
}

fn start(face: Frozen<Face>, pattern: Pattern) -> Trial {
  wear = Wear.new(face, pattern) catch reason { return :rejected(pattern, reason) }
  :running(wear)
}

pub fn Comparison.seek(edit self, minute: Size) {
  claim @elapsed == minute
  claim identical(@face, old @face) and @trials.size == (old @trials).size
  claim every index, trial in @trials { trial.pattern() == (old @trials)[index].pattern() }

  for edit trial in @trials {
    if edit trial is :running(wear) { wear.seek(minute) }
  }

  @elapsed = minute
}

// Every pattern leaves the same total wear, so a lower peak can only come from spreading it.
pub proof fn totals_are_equal(comparison: Comparison, first: Size, second: Size) {
  require first < comparison.trials.size and second < comparison.trials.size
  claim if comparison.trials[first] is :running(one)
      and comparison.trials[second] is :running(other) {
    one.hottest().sum(hot => hot.amount) == other.hottest().sum(hot => hot.amount)
  }
}
