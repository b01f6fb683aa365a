// The list that compares the patterns by their hottest pixels. Up and Down choose the one to watch.
import extra/term_ui as ui
import extra/tui { Style }
import ./comparison { Trial }
import ./figures
import ./pattern { Rejection }
import ./wear { Wear, full_wear, whole_minutes }

const max_rows = 5
const min_name_columns = 12
const min_bar_columns = 8
const max_bar_columns = 16

// What a row needs beside its name and its bar, including the scroll bar.
const figure_columns = 52

const list_name = "patterns"

// Returns `selected`, or else the pattern that the user has just moved to.
pub fn show(trials: [Trial], selected: Size) -> Size {
  var chosen = selected
  ui.with_size(height: :fixed(min(trials.size, max_rows)), (columns, _) => {
    chosen = show_rows(trials, selected, columns)
  })

  chosen
}

// Returns the first pattern that's in view, and the one after the last.
pub fn in_view() -> (Size, Size) { ui.visible_items(list_name) }

fn show_rows(trials: [Trial], selected: Size, columns: Size) -> Size {
  :running(still) = trials[0] else panic("a face that stays still always fits")
  still_peak = still.peak()

  // The bars give up some of their room to long names.
  room = columns - figure_columns
  longest = trials.map(trial => tui.display_width("▸ {trial.pattern().name}")).max()
    else panic("the still pattern is there")
  name_columns = max(min(longest, room - min_bar_columns), min_name_columns)
  bar_columns = (room - name_columns).clamp(min_bar_columns, max_bar_columns)

  ui.list(list_name, trials.size, selected, index => ui.row(gap: 1, () => {
    ui.label(
      "{if index == selected { "▸" } else { " " }} {trials[index].pattern().name}",
      width: :fixed(name_columns),
    )
    result(trials[index], still_peak, bar_columns)
  }))
}

fn result(trial: Trial, still_peak: Int, bar_columns: Size) {
  match trial {
    :running(wear) => figures.label(summary(wear, still_peak, bar_columns))
    :rejected(_, reason) =>
      figures.label("rejected: {explain(reason)}", style: Style { color: :red })
  }
}

fn summary(wear: Wear, still_peak: Int, bar_columns: Size) -> Text {
  peak = wear.peak()
  if peak == 0 { return "no wear yet" }

  // Thick shapes tie with a still face under small shifts, but fewer of their pixels do.
  remark = if peak == still_peak {
    "{wear.hottest().count(hot => hot.amount == peak).with_noun("pixel", "pixels")} this hot"
  } else {
    against_still(peak, still_peak)
  }

  most = full_wear(wear.elapsed)
  bar = "■".repeat((peak * bar_columns).ceil_div(most)).pad_end(bar_columns)
  share = "{peak * 100 / most}%".pad_start(4)
  "{bar} peak {whole_minutes(peak).with_commas().pad_start(7)} min {share} wear {remark}"
}

// A pattern can make things worse, by moving elements that take turns onto the same pixel.
fn against_still(peak: Int, still_peak: Int) -> Text {
  percent = (peak - still_peak).abs() * 100 / still_peak
  amount = if percent == 0 { "<1%" } else { "{percent}%" }
  "{amount} {if peak < still_peak { "cooler" } else { "hotter" }} than still"
}

expect against_still(55, 100) == "45% cooler than still"
expect against_still(200, 100) == "100% hotter than still"
expect against_still(999, 1000) == "<1% cooler than still"

fn explain(reason: Rejection) -> Text {
  "shift {reason.shift} pushes pixel {reason.pixel} off the screen"
}
