// The list that compares the patterns by their hottest pixels. Up and Down choose the one to watch.
import extra/term_ui as ui
import extra/tui { Style }
import ./app { App }
import ./comparison { Trial }
import ./pattern { Rejection }
import ./wear { Wear }

const max_rows = 5
const bar_columns = 16

pub fn show(edit app: App) {
  trials = app.comparison.trials
  :running(still) = trials[0] else panic("a face that stays still always fits")
  still_peak = still.peak()
  selected = ui.list(
    "patterns",
    trials.size,
    app.selected,
    height: :fixed(min(trials.size, max_rows)),
    index => {
      ui.row(gap: 1, () => {
        ui.label(
          "{if index == app.selected { "▸" } else { " " }} {trials[index].pattern().name}",
          width: :fixed(12),
        )
        result(trials[index], still_peak)
      })
    },
  )
  app.select(selected)
}

fn result(trial: Trial, still_peak: Int) {
  match trial {
    :running(wear) => ui.label(summary(wear, still_peak))
    :rejected(_, reason) => ui.label("rejected: {explain(reason)}", style: Style { color: :red })
  }
}

fn summary(wear: Wear, still_peak: Int) -> Text {
  peak = wear.peak()
  if peak == 0 { return "no wear yet" }

  // Thick shapes tie with a still face under small shifts, but fewer of their pixels do.
  remark = if peak == still_peak {
    "{wear.hottest().count(hot => hot.minutes == peak).with_noun("pixel", "pixels")} this hot"
  } else {
    against_still(peak, still_peak)
  }

  bar = "■".repeat((peak * bar_columns).ceil_div(wear.elapsed)).pad_end(bar_columns)
  share = "{peak * 100 / wear.elapsed}%".pad_start(4)
  "{bar} peak {peak.with_commas().pad_start(7)} min {share} lit  {remark}"
}

// A pattern can make things worse, by moving elements that take turns onto the same pixel.
fn against_still(peak: Int, still_peak: Int) -> Text {
  percent = (peak - still_peak).abs() * 100 / still_peak
  amount = if percent == 0 { "<1%" } else { "{percent}%" }
  "{amount} {if peak < still_peak { "cooler" } else { "hotter" }} than still"
}

expect against_still(55, 100) == "45% cooler than still"
expect against_still(200, 100) == "100% hotter than still"
expect against_still(999, 1000) == "<1% cooler than still"

fn explain(reason: Rejection) -> Text {
  "shift {reason.shift} pushes pixel {reason.pixel} off the screen"
}
